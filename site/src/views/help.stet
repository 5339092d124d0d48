// Explains the page's marks and colors, and lists its keys.
import widgets/dialog
import widgets/shortcuts
import ../keys
import ./labels { MineTag, SlipTag }

pub view Help(on.close) {
  <dialog.Dialog aria-label="How to read this page" class="stack" on.close={on.close()}>
    <h2>"How to read this page"</h2>
    <p>
      "Each marking point (MP) is worth one mark. A slip like "
      <SlipTag slip={:missing_unit} lost_point={true}/>
      "cost a point, and one like "
      <SlipTag slip={:missing_unit} lost_point={false}/>
      "was let through."
    </p>
    <p>
      "An answer’s neighbors are one mark away in the same question, whatever your filters are. "
      "They’re always the senior team’s samples, and never your own answers. "
      "The most similar is the one with the fewest points marked differently, and then with the "
      "closest wording and slips. Blue highlights what decides one mark less, and yellow what "
      "decides one mark more."
    </p>
    <p>
      "Answers that you mark and keep are tagged "<MineTag/>", and stay in this browser. A ruling "
      "with a slip is out of step if the senior team always went the other way on that point and "
      "slip. Where they never met it, it’s compared with your other answers."
    </p>
    <shortcuts.Sheet commands={keys.commands}/>
    <button class="primary" on.click={on.close()}>"Close"</button>
  </dialog.Dialog>
}
