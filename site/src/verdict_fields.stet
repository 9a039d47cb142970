// The fields of an observation. Neither verdict is chosen at first, so that a pass is never a
// default.
import icons { Icon }

pub view VerdictFields() {
  <fieldset name="verdict" aria-label="Verdict">
    <div class="verdicts">
      <label class="pass">
        <input type="radio" name="verdict" value="pass" required/>"Pass"<Icon name={icons.check}/>
      </label>
      <label class="miss">
        <input type="radio" name="verdict" value="miss" required/>
        "Miss"
        <Icon name={icons.rotate_ccw}/>
      </label>
    </div>
  </fieldset>
  <div>
    <label>
      "Note for the learner"
      <textarea
        name="note"
        rows="2"
        required
        placeholder="What went well, or what to work on"
      ></textarea>
    </label>
  </div>
}
