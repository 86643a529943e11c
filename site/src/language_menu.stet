// Switches between the languages in site/catalogs. The device remembers the choice.
import icons { Icon }
import locale
import messages { translate }
import widgets/menus

table Language | own_name: Str {
  de           | "Deutsch"
  en           | "English"
  uk           | "Українська"
  ar           | "العربية"
}

pub view LanguageMenu() {
  live current = Language.from_name(locale.language().cut('-').0) else Language.en

  <menus.Menu class="ghost small" aria-label={translate("Language")}>
    view label() {
      <Icon name={icons.languages}/> <span class="language-name">{@current.own_name}</span>
    }
    for language in Language.all {
      <menus.MenuLink href="?lang={language.name}" lang={language.name}>
        {language.own_name}
      </menus.MenuLink>
    }
  </menus.Menu>
}
