// A field for finding a player, by their name or by a language that they speak. What's typed may
// give a request away, so it isn't kept on the device.
import messages { translate }
import text_search
import widgets/combobox
import ../../src/players { Person }

pub view PersonPicker(label: Str, except: List<Person>, on.pick: Person) {
  var typed = ""
  live everyone = Server.players.everyone()
  live offered = (@everyone else []).filter(person => {
    not except.has(person)
      and text_search.contains("{person.name} {person.languages}", @typed.trim())
  })

  <div style.display="grid">
    <combobox.Combobox
      aria-label={label}
      placeholder={label}
      data-never-store=""
      text={@typed}
      options={@offered}
      mode={:auto_highlight}
      option_class="person"
      no_options={translate("Nobody was found.")}
      on.input={@typed = value}
      on.pick={
        @typed = ""
        on.pick(value)
      }
    >
      view row(person) {
        <bdi>{person.name}</bdi>
        if not person.languages.is_blank() {
          <small class="muted" dir="auto">{person.languages}</small>
        }
      }
    </combobox.Combobox>
  </div>
}
