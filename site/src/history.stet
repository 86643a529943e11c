// A game's history: each deal, and each time that someone was taken off.
import messages { translate }
import ../../src/games { ShownEntry }
import ./dates { leipzig_time }
import ./wording { say }

pub view History(entries: List<ShownEntry>) {
  if entries.is_empty() { return }
  <div class="card stack deals">
    <h2>{translate("Deals so far")}</h2>
    <ol class="list">
      for i, entry in entries key i {
        <li>
          <div>
            match entry.kind {
              :afresh => "{say(:full_deal_by(entry.dealer.name))}"
              :latecomers => "{say(:latecomers_added_by(entry.dealer.name))}"
              :taken_off(name) => "{say(:taken_off_by(entry.dealer.name, name))}"
            }
            <small>{leipzig_time(entry.at)}</small>
          </div>
        </li>
      }
    </ol>
  </div>
}
