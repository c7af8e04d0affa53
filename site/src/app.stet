import ./entry_list { EntryList }
import ./line_bar { LineBar }

view Page() {
  <div class="room">
    <LineBar/>
    <EntryList/>
  </div>
}
