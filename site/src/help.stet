// The rules and the shortcuts, in a dialog.
import widgets/shortcuts
import ./controls { commands }
import ./modal { Modal }

pub view Help(on.close) {
  <Modal aria-label="How to play" on.close={on.close()}>
    <h2 tabindex="-1" autofocus>"How to play"</h2>
    <p>
      "Get the piano to the garden in as few notes as you can. Rolling is free: click a room, or use the arrows."
    </p>
    <div class="halves">
      <ul>
        <li>
          <b>"The piano holds three notes."</b>
          " Each key that you play pushes out the oldest, which is striped."
        </li>
        <li>
          <b>"A door is open while two held notes are its number of semitones apart."</b>
          " A semitone is one key, black or white. The brackets show the distances that you hold, and the numbers on a key show the doors that it would open."
        </li>
        <li>
          <b>"Stairs shift the whole chord"</b>
          " by the number on their sign, so long as it stays on the keyboard."
        </li>
        <li><b>"No key plays in a blue room,"</b>" where somebody is asleep."</li>
        <li><b>"A key that's sunk in shadow is lost."</b>" Some are lying about the house."</li>
      </ul>
      <div class="wide-only">
        <p>
          "You can type the notes too. The Z row is the lower octave, and the Q row is the upper."
        </p>
        <shortcuts.Sheet commands={commands}/>
      </div>
    </div>
    <button class="primary" on.click={on.close()}>"Back to the house"</button>
  </Modal>
}
