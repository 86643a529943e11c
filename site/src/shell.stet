// The frame around the screens that need an account.
import icons { Icon }
import messages { translate }
import router
import widgets/dialog
import widgets/toasts
import ../../src/account
import ./language_menu { LanguageMenu }
import ./layout { Layout }

pub view Shell(children: view()) in Layout {
  live is_organizer = await Server.account.is_organizer()
  live section: Text = router.segments().first() else "games"

  task live { await Server.follow_changes() }

  <div class="shell">
    <header>
      <a class="brand" href="/"><Icon name={icons.shirt}/>"Drop-in Football"</a>
      <nav>
        <a href="/" aria-current={if @section == "games" { "page" }}>
          <Icon name={icons.calendar_days}/>
          {translate("Games")}
        </a>
        <a href="/standings" aria-current={if @section == "standings" { "page" }}>
          <Icon name={icons.trophy}/>
          {translate("Standings")}
        </a>
        if @is_organizer {
          <a href="/people" aria-current={if @section == "people" { "page" }}>
            <Icon name={icons.users}/>
            {translate("People")}
          </a>
        }
        <a href="/account" aria-current={if @section == "account" { "page" }}>
          <Icon name={icons.circle_user}/>
          {translate("Account")}
        </a>
      </nav>
      <div class="row">
        <LanguageMenu/>
        <button
          class="ghost small"
          aria-label={translate("Sign out")}
          on.click={Server.sign_out("/")}
        >
          <Icon name={icons.log_out}/>
          <span class="wide-only">{translate("Sign out")}</span>
        </button>
      </div>
    </header>
    <main class="flow">children()</main>
  </div>
  <dialog.ConfirmDialog/>
  <toasts.ToastList/>
}
