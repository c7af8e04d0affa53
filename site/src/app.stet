import ./entry_list { EntryList }
import ./line_bar { LineBar }
import ./worktable { Worktable }

view Page() {
  <div class="room">
    <LineBar/>
    <Worktable/>
    <EntryList/>
  </div>
}
