import ./art/body { in_flight }
import ./art/diver { Diver }
import ./rules/coach

const fall = coach.showpiece(:lighthouse)

view Page() {
  <main>
    <h1>"Opening Above the Water"</h1>
    <svg viewBox="0 0 1440 480" role="img" aria-label="The coach's dive">
      for i, frame in fall.frames key i {
        <g class="pose" transform="translate({i % 6 * 240 + 120} {i / 6 * 240 + 120})">
          <Diver body={in_flight(frame)}/>
        </g>
      }
    </svg>
  </main>
}
