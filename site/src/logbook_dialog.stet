// The list of canyons and their records.
import fields
import icons { Icon }
import extra/data_table
import widgets/dialog
import ./address
import ./canyon { CanyonNumber, canyon_of_the_day }
import ./race
import ./records
import ./screen
import ./tab_dives

data Entry { canyon: CanyonNumber }
Entry is fields.Fields

pub view LogbookButton() {
  <button class="ghost opener" aria-label="Logbook" on.click={screen.open_logbook()}>
    <Icon name={icons.book_open}/><span class="wide-only">"Logbook"</span>
  </button>
}

pub view LogbookDialog() {
  var today = canyon_of_the_day(Clock.now())

  live entries = records.all.listed(@today).map(canyon => Entry { canyon })
  live columns = [
    data_table.column("name", "Canyon", has_data: false),
    data_table.column("record", "Record", has_data: false),
    data_table.actions_column("Your best dive", width: 180),
  ]

  live table = data_table.table(@entries, entry => "{entry.canyon}", @columns)

  <dialog.Dialog class="logbook" aria-label="Logbook" on.close={screen.close_logbook()}>
    <header>
      <h2>"Logbook"</h2>
      <button class="ghost icon" aria-label="Close" on.click={screen.close_logbook()}>
        <Icon name={icons.x}/>
      </button>
    </header>
    <p>
      "Finish a canyon with no hints to set its record. Your best dive is kept, for you to race."
    </p>
    <data_table.Table table={@table} label="Canyons" cards={false}>
      view cell(entry, field) {
        match field {
          "name" => {
            <a href={address.of_canyon(entry.canyon)} on.click={screen.open_as_link()}>
              "Canyon {entry.canyon}"
            </a>
            if entry.canyon == @today { <small>"Today"</small> }
          }
          "record" => <Record number={entry.canyon}/>
          else => <KeptDive number={entry.canyon}/>
        }
      }
    </data_table.Table>
    if @table.page_count > 1 { <data_table.Footer table={@table}/> }
  </dialog.Dialog>
}

view Record(number: CanyonNumber) {
  match records.all.fewest_words.get(number) {
    some(words) => <span class="record">"{words} words"</span>
    none => <span class="muted">"None yet"</span>
  }
}

view KeptDive(number: CanyonNumber) {
  if records.kept_dive(number) is some(kept) {
    is_hidden = tab_dives.is_racing(kept)
    <div class="offers">
      <button class="small primary" on.click={race.start(kept)}>"Race"</button>
      <button class="small" disabled={is_hidden} on.click={screen.open_kept_ribbon(number)}>
        "See ribbon"
      </button>
    </div>
    if is_hidden { <small class="reason">"Hidden while you race it"</small> }
  }
}
