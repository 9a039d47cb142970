// The frame around the screens.
import avatar { Avatar }
import icons { Icon }
import router
import widgets/dialog
import widgets/menus
import widgets/toasts
import widgets/tooltips
import ../../src/account { Me }
import ../../src/queue
import ./sent_notice { NoticeMark, SentNotice }
import ./sign_in { SignInAgain }

// Goes around every screen, including the sign-in form.
pub view Layout(children: view()) {
  <title>"Twice Seen"</title>
  if Server.session_ended { <SignInAgain/> }

  // An invisible screen keeps its typing and its scroll position.
  <div class.signed-out={Server.session_ended}>children()</div>

  // The last title wins, and the screen's may be private.
  if Server.session_ended { <title>"Sign in again"</title> }
}

// Goes around the screens that a visitor may open.
pub view VisitorLayout(children: view()) in Layout {
  <main class="flow narrow">children()</main>
}

// Goes around the screens that need an account.
pub view Shell(children: view()) in Layout {
  live me = await Server.account.me()

  task live { await Server.follow_changes() }

  <div class="shell">
    <header>
      <a class="brand" href="/"><Icon name={icons.check_check}/>"Twice Seen"</a>
      <nav aria-label="Main">
        if @me.is_instructor {
          <NavLink section="class"><Icon name={icons.layout_grid}/>"Class"</NavLink>
        }
        if @me.may_observe { <QueueLink/> }
        if @me.may_observe or @me.has_recorded {
          <NavLink section="recorded"><Icon name={icons.notebook_pen}/>"Recorded"</NavLink>
        }
        if @me.is_instructor {
          <NavLink section="skills"><Icon name={icons.clipboard_list}/>"Skills"</NavLink>
          <NavLink section="people"><Icon name={icons.users}/>"People"</NavLink>
        } else {
          <NavLink section="checklist"><Icon name={icons.list_checks}/>"My checklist"</NavLink>
        }
      </nav>
      <AccountMenu me={@me}/>
    </header>
    <main class="flow">children()</main>
  </div>
  <dialog.ConfirmDialog/>
  <toasts.ToastList>
    view icon(_) { <NoticeMark/> }
  </toasts.ToastList>
  if @me.may_observe { <SentNotice/> }
  <tooltips.Tooltips/>
}

view NavLink(section: Str, children: view()) {
  <a href="/{section}" aria-current={if router.segments().first() == section { "page" }}>
    children()
  </a>
}

view QueueLink() {
  live listed = Server.queue.list()

  <NavLink section="queue">
    <Icon name={icons.eye}/>
    <span>
      "Queue"
      if @listed is some(waiting) and not waiting.is_empty() {
        " " <span class="count">"{waiting.size}"</span>
      }
    </span>
  </NavLink>
}

view AccountMenu(me: Me) {
  <div class="row account">
    <menus.Menu aria-label="Account menu" class="ghost">
      view label() {
        <Avatar name={me.name}/>
        <span class="wide-only own-name">{me.name}</span>
      }
      if me.is_instructor {
        <menus.MenuLink href="/course">"Course settings"</menus.MenuLink>
        <menus.MenuLink href="/checklist">"My checklist"</menus.MenuLink>
      }
      <menus.MenuLink href="/account">"Your account"</menus.MenuLink>
      <menus.MenuItem on.click={Server.sign_out("/")}>"Sign out"</menus.MenuItem>
    </menus.Menu>
  </div>
}
