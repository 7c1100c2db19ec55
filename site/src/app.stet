// A cutting table for plaid, which tells a costume buyer how much cloth matched seams will take.
import site
import widgets/dialog { ConfirmDialog }
import widgets/shortcuts { Command }
import widgets/tabs
import widgets/toasts { ToastList }
import widgets/tooltips { Tooltips }
import ./screens
import ./undoing
import ./views/chorus_form { ChorusForm }
import ./views/cloth_form { ClothForm }
import ./views/costume_files { CostumeFiles }
import ./views/cutting_table { CuttingTable }
import ./views/masthead { Masthead }
import ./views/order_sheet { OrderSheet }
import ./views/pieces_screen { PiecesScreen }
import ./views/plaid { PlaidFills }
import ./views/seams_screen { SeamsScreen }
import ./views/size_form { SizeChoice }
import ./views/summary { Summary }
import ./workroom

const config = site.Config { base: "./" }

// Every change goes through the one function that checks it.
claim never uses Storage.set except [workroom.keep]

type Shortcut = undo | redo

const commands = [
  Command { id: Shortcut.undo, label: "Undo", keys: "mod+z" },
  Command { id: Shortcut.redo, label: "Redo", keys: "mod+shift+z" },
]

view Page() {
  var listener = shortcuts.Listener()

  fn press(key: KeyEvent) {
    shortcut = @listener.press(key, commands) else return
    match shortcut {
      :undo => undoing.undo()
      :redo => undoing.redo()
    }
  }

  <div class="app" on.keydown={press(event)}>
    <PlaidFills/>
    <Masthead/>
    <main>
      if workroom.is_unreadable {
        <p class="alert warning" role="alert">
          "The costume that this browser kept couldn't be read, so this is the sample."
        </p>
      }
      <Summary/>
      <SizeChoice/>
      <tabs.Panel id="screens" class="screen">
        match screens.current {
          :cutting => <CuttingTable/>
          :pieces => <PiecesScreen/>
          :seams => <SeamsScreen/>
          :order => <OrderSheet/>
        }
      </tabs.Panel>
    </main>
    <aside>
      <ClothForm/>
      <ChorusForm/>
      <CostumeFiles/>
    </aside>
    <ConfirmDialog/>
    <Tooltips/>
    <ToastList/>
  </div>
}
