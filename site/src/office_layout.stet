// The frame around the screens that need an account.
import avatar { Avatar }
import icons { Icon }
import router
import ../../src/account
import ./layout { Brand, Layout }

pub view OfficeLayout(children: view()) in Layout {
  live name = await Server.account.my_name()
  live is_clerk = await Server.account.is_clerk()
  live section = router.segments().first() else ""

  // Shows what the rest of the office has done meanwhile.
  task live { await Server.follow_changes() }

  <div class="shell">
    <header>
      <Brand href="/office"/>
      <nav aria-label="Office">
        <a href="/office" aria-current={if @section == "office" { "page" }}>
          <Icon name={icons.calendar_days}/>"Elections"
        </a>
        if @is_clerk {
          <a href="/people" aria-current={if @section == "people" { "page" }}>
            <Icon name={icons.users}/>"People"
          </a>
        }
        <a href="/"><Icon name={icons.globe}/>"Voters' site"</a>
      </nav>
      <div class="row">
        <a class="row account-link" href="/account" aria-label="Your account">
          <Avatar name={@name}/><span class="wide-only">{@name}</span>
        </a>
        <button class="ghost small" on.click={Server.sign_out("/")}>"Sign out"</button>
      </div>
    </header>
    <main class="flow">children()</main>
  </div>
}
