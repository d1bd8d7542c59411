// What the screens share.
import icons { Icon }
import widgets/dialog
import widgets/toasts
import ./sign_in { SignInAgain }

// Goes around every screen.
pub view Layout(children: view()) {
  <title>"Sample Ballots"</title>
  if Server.session_ended { <SignInAgain/> }

  // An invisible screen keeps its typing and its scroll position.
  <div class.signed-out={Server.session_ended}>
    children()
    <dialog.ConfirmDialog/>
    <toasts.ToastList/>
  </div>

  // The last title wins, and the screen's may be private.
  if Server.session_ended { <title>"Sign in again"</title> }
}

// For a screen that's just one small form or message.
pub view NarrowLayout(children: view()) in Layout { <main class="flow narrow">children()</main> }

pub view Brand(href: Href) {
  <a class="brand" href={href}><Icon name={icons.vote}/>"Sample Ballots"</a>
}

// An input and its label. If what's typed is refused, Stet puts the reason after the label, inside
// the div.
pub view Field(label: Str, ...input) {<div><label>{label} <input .../></label></div>}

// For text that may have line breaks, which an input would drop.
pub view LinesField(label: Str, ...textarea) {
  <div><label>{label} <textarea ...></textarea></label></div>
}

pub view IconButton(icon: icons.Drawing, label: Str, ...button) {
  <button type="button" class="ghost icon small" aria-label={label} title={label} ...>
    <Icon name={icon}/>
  </button>
}

pub view FormDialog(title: Str, on.close, children: view()) {
  <dialog.AlertDialog class="form-dialog" aria-label={title} on.close={on.close()}>
    <h2>{title}</h2>
    children()
  </dialog.AlertDialog>
}

pub view FormButtons(accept: Str = "Save", decline: Str = "Cancel", on.cancel) {
  <footer>
    <button type="button" on.click={on.cancel()}>{decline}</button>
    <button class="primary">{accept}</button>
  </footer>
}
