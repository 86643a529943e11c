// What a visitor sees: how it works, and the way in.
import icons { Icon }
import messages { translate }
import ./language_menu { LanguageMenu }
import ./sign_in { SignInForm }

pub view Welcome() {
  <main class="welcome">
    <div class="intro grass">
      <p class="eyebrow">"Drop-in Football · Leipzig"</p>
      <h1>{translate("Come when you can. Every game counts.")}</h1>
      <ul>
        <li><Icon name={icons.circle_check}/>{translate("Tick the weeks that you're coming.")}</li>
        <li>
          <Icon name={icons.heart_handshake}/>
          {translate("Name a friend to play beside you, perhaps to interpret.")}
        </li>
        <li><Icon name={icons.scale}/>{translate("Get fresh, fair sides every week.")}</li>
        <li><Icon name={icons.trophy}/>{translate("Your points follow you all season.")}</li>
      </ul>
    </div>
    <div class="way-in stack"><SignInForm/> <div class="sign-in"><LanguageMenu/></div></div>
  </main>
}
