// The office's first screen, which lists the elections.
import icons { Icon }
import locale
import router
import ../../src/elections { ShownElection }
import ../../src/sample
import ./layout { Field, FormButtons, FormDialog }
import ./office_layout { OfficeLayout }

view ElectionsScreen() at "/office" in OfficeLayout {
  live list = await Server.elections.list()
  var is_adding = false

  <title>"Elections"</title>
  <header>
    <h1>"Elections"</h1>
    if @list.may_add {
      <button class="primary" on.click={@is_adding = true}>
        <Icon name={icons.plus}/>"New election"
      </button>
    }
  </header>
  if @list.elections.is_empty() {
    <div class="empty">
      <Icon name={icons.vote}/>
      <p>"There are no elections yet."</p>
      if @list.may_load_sample {
        <button on.click={await load_sample()}>"Load a sample election"</button>
      }
    </div>
  }
  <ul class="tiles">
    for election in @list.elections { <ElectionTile election={election}/> }
  </ul>
  if @is_adding { <NewElection on.close={@is_adding = false}/> }
}

fn load_sample() {
  id = await Server.sample.load()
  router.push("/office/{id}")
}

view ElectionTile(election: ShownElection) {
  live details = election.details

  <li>
    <a class="card tile" href="/office/{election.id}" aria-label={@details.title}>
      <h2>{@details.title}</h2>
      <p class="muted">"{@details.jurisdiction} · {locale.date(@details.date, :long)}"</p>
      <p class="row"><ElectionBadges election={election}/></p>
    </a>
  </li>
}

pub view ElectionBadges(election: ShownElection) {
  if election.is_published {
    <span class="badge success">"Published"</span>
  } else {
    <span class="badge warning">"Hidden from voters"</span>
  }
  if election.is_over { <span class="badge">"Over"</span> }
}

view NewElection(on.close) {
  <FormDialog title="New election" on.close={on.close()}>
    <form
      on.submit={
        id = await Server.elections.add(form)
        router.push("/office/{id}")
      }
    >
      <Field label="Title" name="title" placeholder="General Election" required autofocus/>
      <Field label="County or city" name="jurisdiction" required/>
      <Field label="Election day" name="date" type="date" required/>
      <FormButtons accept="Add election" on.cancel={on.close()}/>
    </form>
  </FormDialog>
}
