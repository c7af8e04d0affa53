import widgets/dialog
import ./desk
import ./entry_list { EntryList }
import ./keys
import ./line_bar { LineBar }
import ./masthead { Masthead }
import ./worktable { Worktable }

view Page() {
  <div class="room" class.recalling={desk.is_recalling} on.keydown={keys.press_elsewhere(event)}>
    <Masthead/>
    <LineBar/>
    <Worktable/>
    <EntryList/>
    <dialog.ConfirmDialog/>
  </div>
}
