// A dialog may cover the keyboard, so the piano is silent for as long as one is drawn.
import widgets/dialog { Dialog }
import ./game

pub view Modal(on.close, children: view(), ...Dialog) {
  task keep_quiet {
    game.dialog_opened()
    on_exit(() => game.dialog_closed())
    await until false
  }

  <Dialog ... on.close={on.close()}>children()</Dialog>
}
