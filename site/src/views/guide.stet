// The words that explain the page.
import widgets/dialog { Dialog }
import widgets/shortcuts
import ../state/keys

// This fills the notebook while no mushroom is chosen.
pub view FirstSteps() {
  <ol class="first-steps">
    <li>
      <strong>"Measure. "</strong>
      "Record a cap's width whenever you pass. It stays as dots until its fourth reading."
    </li>
    <li>
      <strong>"Press play. "</strong>
      "The patch grows again. Whatever you can see through is a guess."
    </li>
    <li>
      <strong>"Make them one age. "</strong>
      "The switch lines up their fastest moments and sizes, and they open together."
    </li>
    <li>
      <strong>"Look closer. "</strong>
      "Click a mushroom to see its readings, correct one or pick it."
    </li>
  </ol>
}

pub view HelpDialog(on.close) {
  <Dialog aria-label="How it works" on.close={on.close()}>
    <div class="stack">
      <h2>"How it works"</h2>
      <p>
        "Each cap gets the S-shaped curve that passes closest to its readings, as if it never shriveled after its widest. It glows at its fastest moment, when it's half open. Only the cap's width is measured, and the rest is drawn for looks."
      </p>
      <p>
        "The switch slides each mushroom's clock, and never alters a reading. A mushroom with no curve has no age, so its dots wait below the chart."
      </p>
      <p>
        "A cap is ready to pick at four fifths of its full width. Until its fourth reading, its time is a rough one, which takes it to grow like a typical cap of the whole patch. A mushroom that's first read more than 96 hours after every reading of those before it begins a new flush."
      </p>
      <p>
        "Your patch is saved in this browser alone, so export it to keep a copy. A file to import has the columns "
        <code>"mushroom,time,width_mm"</code>
        ", and rows such as "
        <code>"Pip,2027-01-05 08:30,12.5"</code>
        ". It may also have "
        <code>"picked,weight_g"</code>"."
      </p>
      <shortcuts.Sheet commands={keys.commands}/>
      <button on.click={on.close()}>"Close"</button>
    </div>
  </Dialog>
}
