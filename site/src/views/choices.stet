// Rows of buttons, of which one is pressed.
import ../scoring/design { Proof }

pub view Choices(label: Str, children: view()) {
  <div class="control">
    <span>{label}</span>
    <div class="segmented" role="group" aria-label={label}>children()</div>
  </div>
}

pub view ProofChoices(pressed: Proof, on.choose: Proof) {
  <Choices label="Proof">
    for proofing in Proof.all {
      <button aria-pressed={proofing == pressed} on.click={on.choose(proofing)}>
        {proofing.label}
      </button>
    }
  </Choices>
}
