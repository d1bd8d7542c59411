// The heading and the links that go above each of an election's screens.
import calls
import editing { Draft }
import icons { Icon }
import locale
import router
import widgets/dialog
import ../../src/elections { ShownElection }
import ./elections_screen { ElectionBadges }
import ./layout { Field, FormButtons, FormDialog }
import ./office_layout { OfficeLayout }

pub view ElectionLayout(
  election_id: Text,
  children: view(),
) at "/office/{election_id}" in OfficeLayout {
  live desk = await Server.elections.desk(election_id)
  live details = @desk.election.details
  var is_editing = false

  <title>{@details.title}</title>
  <header class="screen-only">
    <hgroup>
      <h1>{@details.title}</h1>
      <p class="row">
        <span>"{@details.jurisdiction} · {locale.date(@details.date, :full)}"</span>
        <ElectionBadges election={@desk.election}/>
      </p>
    </hgroup>
    <div class="row">
      if @desk.may_edit_details {
        <button class="ghost" on.click={@is_editing = true}>
          <Icon name={icons.pencil}/>"Edit election"
        </button>
      }
      if @desk.may_delete { <DeleteButton election={@desk.election}/> }
      if @desk.may_publish { <PublishButton election={@desk.election}/> }
    </div>
  </header>
  <nav class="sections" aria-label="Election">
    <SectionLink election_id={election_id} section="ballots" icon={icons.vote} label="Ballots"/>
    <SectionLink
      election_id={election_id}
      section="precincts"
      icon={icons.map_pin}
      label="Precincts"
    />
    <SectionLink
      election_id={election_id}
      section="districts"
      icon={icons.layers}
      label="Districts"
    />
    <SectionLink
      election_id={election_id}
      section="contests"
      icon={icons.list_checks}
      label="Contests"
    />
    <SectionLink
      election_id={election_id}
      section="measures"
      icon={icons.scroll_text}
      label="Measures"
    />
    <SectionLink election_id={election_id} section="history" icon={icons.history} label="History"/>
  </nav>
  children()
  if @is_editing {
    <ElectionEditor election={@desk.election} on.close={@is_editing = false}/>
  }
}

view SectionLink(election_id: Str, section: Str, icon: icons.Drawing, label: Str) {
  live is_current = (router.segments().get(2) else "ballots") == section
  live href: Href = if section == "ballots" {
    "/office/{election_id}"
  } else {
    "/office/{election_id}/{section}"
  }

  <a href={@href} aria-current={if @is_current { "page" }}>
    <Icon name={icon}/>{label}
  </a>
}

view PublishButton(election: ShownElection) {
  fn publish() {
    detail = "Anyone can then look up its ballots. Those that aren't printed are labeled as drafts."
    if await dialog.confirm("Publish this election?", detail, accept: "Publish now") {
      await Server.elections.set_published(election.id, true)
    }
  }

  fn hide() {
    detail = "Voters will no longer see its ballots or its notices."
    if await dialog.confirm("Hide this election?", detail, accept: "Hide now") {
      await Server.elections.set_published(election.id, false)
    }
  }

  if election.is_published {
    <button class="ghost" on.click={await hide()}><Icon name={icons.eye_off}/>"Hide"</button>
  } else {
    <button on.click={await publish()}><Icon name={icons.globe}/>"Publish"</button>
  }
}

view DeleteButton(election: ShownElection) {
  live decision = calls.deciding_on(election)

  fn delete() {
    title = "Delete {election.details.title}?"
    detail =
      "Its precincts, districts, contests, measures and history go with it. This can't be undone."
    if await dialog.confirm(title, detail, accept: "Delete for good", is_destructive: true) {
      await Server.elections.delete(@decision.seen)
      router.replace("/office")
    }
  }

  <button class="ghost" on.click={await delete()}>
    <Icon name={icons.trash_2}/>"Delete election"
  </button>
}

view ElectionEditor(election: ShownElection, on.close) {
  var draft = Draft.of(election.details)

  <FormDialog title="Edit election" on.close={on.close()}>
    <form
      edits={edit @draft}
      key={election.id}
      on.submit={
        await Server.elections.update(election.id, form)
        on.close()
      }
    >
      <Field label="Title" value={edit @draft.title} required autofocus/>
      <Field label="County or city" value={edit @draft.jurisdiction} required/>
      <Field label="Election day" type="date" value={edit @draft.date} required/>
      <FormButtons on.cancel={on.close()}/>
    </form>
  </FormDialog>
}
