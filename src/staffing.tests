// Drawn comings and goings in the office, held to a plain model of who is there, and by what name.
import server/scenarios { TestClient, kill, start }
import ./history
import ./main { play }
import ./office {
  Namesake, Office, accept, empty_office, id_of, precinct_numbered, send_invitation, signed_in,
}
import ./people
import ./precincts
import ./roles { Role }

with scenarios

type Kind = invite | invite_again | follow_link | withdraw | disable | enable | set_role | restart

// `by` and `to` pick from those whom the step suits.
data Step { kind: Kind, by: u8, to: u8, role: Role, name: Namesake }

data Member {
  address: Text,
  name: Text,
  role: Role,
  is_disabled: Bool = false,
  invited_by: Text? = none,  // until they join
  code: Text? = none,        // of the link that lets them join
}

fn Member.may_invite(self) -> Bool {
  @invited_by is none and not @is_disabled and @role is not :proofreader
}

fn Member.as_listed(self) -> Text {
  "{@address}@example.com {@name} {@role.name} {@invited_by is not none} {@is_disabled}"
}

data Model {
  office: Office,
  members: List<Member>,
  clients: Map<Text, TestClient>,  // by address
  codes: List<Text> = [],
  authors: List<Text> = ["Chief Clerk"],
}

fn Model.new() -> Model {
  office = empty_office()
  var clients = Map<Text, TestClient>()
  clients["admin"] = office.chief
  first = Member { address: "admin", name: "Chief Clerk", role: :chief }
  Model { office, members: [first], clients }
}

fn Model.pick(self, choice: u8, suits: fn(Member) -> Bool) -> Member? {
  suited = @members.filter(member => suits(member))
  if suited.is_empty() { none } else { copy suited[Int(choice) % suited.size] }
}

fn Model.free_name(self, wanted: Str) -> Text {
  choices = List.filled_by(50, n => if n == 0 { Text(wanted) } else { "{wanted} ({n + 1})" })
  taken = @members.map(it => as_read(it.name))
  copy (choices.first_where(it => not taken.has(as_read(it))) else panic("there aren't that many"))
}

fn as_read(name: Str) -> Text { name.lower_ascii().replace("  ", " ") }

fn Model.invite(edit self, sender: Member, address: Str, step: Step) {
  role = if sender.role is :chief { step.role } else { Role.proofreader }
  code = send_invitation(@clients[sender.address], address, role, shown_as: step.name.name)
  @members.retain(it => it.address != address)
  name = @free_name(step.name.name)
  @members.push(Member { address, name, role, invited_by: sender.address, code })
  @codes.push(code)
}

// Whoever joins as a clerk or a chief then leaves a line in the history.
fn Model.follow_link(edit self, code: Str) {
  at = @members.find_where(it => it.code == code) else {
    expect accept(code) fails e and e.kind is :invalid
    return
  }

  accept(code)
  @members[at].code = none
  @members[at].invited_by = none
  Member { address, name, role, .. } = copy @members[at]
  @clients[address] = signed_in(address)
  if role is not :proofreader {
    _ = @clients[address].send(Server.precincts.add(@office.id, precinct_numbered(address)))
    @authors.insert(0, name)
  }
}

// The first chief does this, to anyone else.
fn Model.change_standing(edit self, step: Step) {
  was = @pick(step.to, it => it.address != "admin") else return
  id = id_of(@office.chief, was.address)
  var now = copy was
  if step.kind is :set_role {
    now.role = step.role
    @office.chief.send(Server.people.set_role(id, now.role))
  } else {
    now.is_disabled = step.kind is :disable
    @office.chief.send(Server.people.set_disabled(id, now.is_disabled))
  }

  if now.is_disabled {
    now.code = none
  } else if was.is_disabled and was.invited_by is none {
    @clients[was.address] = signed_in(was.address)
  }

  @members = @members.map(it => if it.address == now.address { copy now } else { copy it })
  if step.kind is :disable or Int(now.role) < Int(was.role) {
    @members.retain(it => it.invited_by != was.address)
  }
}

fn Model.take_step(edit self, step: Step) {
  sender = @pick(step.by, it => it.may_invite()) else panic("the first chief stays")
  invitee = @pick(
    step.to,
    it => it.invited_by is not none and (sender.role is :chief or it.role is :proofreader),
  )

  match step.kind {
    :invite => @invite(sender, "p{@codes.size}", step)
    :invite_again => if invitee is some(member) and not member.is_disabled {
      @invite(sender, member.address, step)
    }
    :follow_link => @follow_link(copy @codes[@codes.size - 1 - Int(step.to) % @codes.size])
    :withdraw => {
      address = copy (invitee else return).address
      @clients[sender.address].send(Server.people.withdraw(id_of(@office.chief, address)))
      @members.retain(it => it.address != address)
    }
    :disable | :enable | :set_role => @change_standing(step)
    :restart => {
      kill()
      start([])
    }
  }
}

fn Model.check(self) {
  listed = @office.chief.send(Server.people.list())
    .map(it => "{it.email} {it.name} {it.role.name} {it.is_invited} {it.is_disabled}")
  expect listed.sorted() == @members.map(it => it.as_listed()).sorted()
  lines = @office.chief.send(Server.history.list(@office.id, none)).entries
  expect lines.map(it => copy it.who) == @authors
}

test "everyone keeps their name, and joins only if whoever last invited them has kept their place" (
  names: [Namesake; 5],
  steps: [Step; 12],
) {
  set_time_limit(5m)
  play(() => {
    // A proofreader is invited. Then a chief and a clerk join, and each invites someone.
    var model = Model()
    start_with: [(u8, Role)] = [
      (0, :proofreader), (0, :chief), (0, :clerk), (1, :chief), (2, :proofreader),
    ]
    for at, (by, role) in start_with {
      model.take_step(Step { kind: :invite, by, to: 0, role, name: names[at] })
      if at is 1 | 2 { model.follow_link(copy model.codes[at]) }
    }

    for step in steps {
      model.take_step(step)
      model.check()
    }

    for code in copy model.codes { model.follow_link(code) }
    model.check()
  })
}
