import ../state/project

pub view Welcome(on.start) {
  <main>
    <div class="pitch">
      <h1>"Where did all that water go?"</h1>
      <p>
        "Take your rental's meter readings apart into showers, flushes and appliance cycles. "
        "What's left shows whether something is leaking, and since when, before you make the drive."
      </p>
      <div class="row">
        <button class="primary" on.click={project.open(:sample)}>"Try a sample season"</button>
        <button on.click={on.start()}>"Paste readings"</button>
      </div>
      <small class="muted">"Your readings stay in this browser."</small>
    </div>
    <Illustration/>
    <ol>
      <li><strong>"Paste the readings"</strong>"Add the dates that the house stood empty."</li>
      <li>
        <strong>"Label one of each"</strong>
        "Point out a shower or a flush, and the rest are found, even where they overlap."
      </li>
      <li>
        <strong>"See what's left"</strong>
        "Trickles and refilling toilets stand out, with their cost and when they began."
      </li>
    </ol>
  </main>
}

view Illustration() {
  <figure class="card">
    <svg
      viewBox="0 0 520 330"
      role="img"
      aria-label="A meter's flow, taken apart into a shower, two flushes, a dishwasher and a trickle"
    >
      <text x="0" y="14">"What the meter saw"</text>
      <path
        class="water unexplained"
        d="M0 140V128H40V98H56V128H110V72H160V42H176V72H212V54H230V72H262V128H330V110H348V128H440V110H458V128H520V140Z"
      />
      <text x="0" y="182">"What was running"</text>
      <path class="water shower" d="M110 294V238H262V294Z"/>
      <path class="water toilet" d="M40 294V264H56V294ZM160 235V205H176V235Z"/>
      <path
        class="water dishwasher"
        d="M212 235V217H230V235ZM330 294V276H348V294ZM440 294V276H458V294Z"
      />
      <path class="water trickle" d="M0 309V297H520V309Z"/>
      <g text-anchor="middle">
        <text x="48" y="256">"Toilet"</text>
        <text x="186" y="271" class="reversed">"Shower"</text>
        <text x="394" y="268">"Dishwasher"</text>
        <text x="260" y="327" class="alarm">"A trickle that never stops"</text>
      </g>
    </svg>
  </figure>
}
