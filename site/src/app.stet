import ./entry_list { EntryList }
import ./keys
import ./line_bar { LineBar }
import ./worktable { Worktable }

view Page() {
  <div class="room" on.keydown={keys.press_elsewhere(event)}>
    <LineBar/>
    <Worktable/>
    <EntryList/>
  </div>
}
