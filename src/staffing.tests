// Drawn comings and goings in the office, held to a plain model of who is there, and by what name.
import server/scenarios { TestClient, kill, start }
import ./account { signed_in }
import ./history { Namesake }
import ./main { play }
import ./office { Office, empty_office, precinct_numbered }
import ./people { accept, id_of, send_invitation }
import ./precincts
import ./roles { Role }

with scenarios

type Kind = invite | invite_again | follow_link | withdraw | restart

// `by` and `to` pick from those whom the step suits.
data Step { kind: Kind, by: u8, to: u8, role: Role, name: Namesake }

// `code` is in their latest link, and is none once they've joined.
data Member { address: Text, name: Text, role: Role, code: Text? }

data Model {
  office: Office,
  members: List<Member>,
  clients: Map<Text, TestClient>,  // by address
  codes: List<Text> = [],
  authors: List<Text> = ["Chief Clerk"],
}

fn Model.new() -> Model {
  office = empty_office()
  var clients = Map<Text, TestClient>()
  clients["admin"] = office.chief
  first = Member { address: "admin", name: "Chief Clerk", role: :chief, code: none }
  Model { office, members: [first], clients }
}

fn Model.pick(self, choice: u8, suits: fn(Member) -> Bool) -> Member? {
  suited = @members.filter(member => suits(member))
  if suited.is_empty() { none } else { copy suited[Int(choice) % suited.size] }
}

fn Model.free_name(self, wanted: Str) -> Text {
  choices = List.filled_by(50, n => if n == 0 { Text(wanted) } else { "{wanted} ({n + 1})" })
  taken = @members.map(it => as_read(it.name))
  copy (choices.first_where(it => not taken.has(as_read(it))) else panic("there aren't that many"))
}

fn as_read(name: Str) -> Text { name.lower_ascii().replace("  ", " ") }

fn Model.invite(edit self, sender: Member, address: Str, step: Step) {
  role = if sender.role is :chief { step.role } else { Role.proofreader }
  code = send_invitation(@clients[sender.address], address, role, shown_as: step.name.name)
  @members.retain(it => it.address != address)
  @members.push(Member { address, name: @free_name(step.name.name), role, code })
  @codes.push(code)
}

// Whoever joins as a clerk or a chief then leaves a line in the history.
fn Model.follow_link(edit self, code: Str) {
  at = @members.find_where(it => it.code == code) else {
    expect accept(code) fails e and e.kind is :invalid
    return
  }

  accept(code)
  @members[at].code = none
  Member { address, name, role, .. } = copy @members[at]
  @clients[address] = signed_in(address)
  if role is not :proofreader {
    _ = @clients[address].send(Server.precincts.add(@office.id, precinct_numbered(address)))
    @authors.insert(0, name)
  }
}

fn Model.take_step(edit self, step: Step) {
  chief = copy @office.chief
  sender = @pick(step.by, it => it.code is none and it.role is not :proofreader)
    else panic("the first chief stays")
  invitee =
    @pick(step.to, it => it.code is not none and (sender.role is :chief or it.role is :proofreader))

  match step.kind {
    :invite => @invite(sender, "p{@codes.size}", step)
    :invite_again => @invite(sender, (invitee else return).address, step)
    :follow_link => @follow_link(copy @codes[@codes.size - 1 - Int(step.to) % @codes.size])
    :withdraw => {
      address = copy (invitee else return).address
      @clients[sender.address].send(Server.people.withdraw(id_of(chief, address)))
      @members.retain(it => it.address != address)
    }
    :restart => {
      kill()
      start([])
    }
  }
}

fn Model.check(self) {
  listed = @office.chief.send(Server.people.list())
  expect listed.map(it => "{it.email} {it.name} {it.role.name} {it.is_invited}").sorted()
    == @members
      .map(it => "{it.address}@example.com {it.name} {it.role.name} {it.code is not none}")
      .sorted()
  lines = @office.chief.send(Server.history.list(@office.id, none)).entries
  expect lines.map(it => copy it.who) == @authors
}

test "everyone keeps the name that they were given, under People and in the history" (
  names: [Namesake; 3],
  steps: [Step; 10],
) {
  set_time_limit(5m)
  play(() => {
    // A proofreader is invited, and then a chief and a clerk join.
    var model = Model()
    for at, role in [Role.proofreader, Role.chief, Role.clerk] {
      model.take_step(Step { kind: :invite, by: 0, to: 0, role, name: names[at] })
      if at > 0 { model.follow_link(copy model.codes[at]) }
    }

    for step in steps {
      model.take_step(step)
      model.check()
    }
  })
}
