// The whole fall, as a strip of frozen poses. The plates stay blank until she has landed.
import browser
import icons { Icon }
import ./art/diver { Pose }
import ./art/printing { file_name, strip_file }
import ./art/splash { Spray, splash_of }
import ./mode
import ./playback
import ./review
import ./rules/fall { pose_count, height_text, time_text }

// The plate that the pointer is on, whose pose stands out on the stage.
pub var studied: Int? = none

pub view Strip() {
  live is_printed = playback.phase == :landed
  live seconds = F64(playback.fall.duration) / 1000.0

  <section class="strip" class.blank={not @is_printed} aria-label="The strip of poses">
    <header>
      <p>"{@seconds.to_fixed(2)} seconds of falling, in {pose_count} poses"</p>
      <button class="ghost small" disabled={not @is_printed} on.click={save()}>
        <Icon name={icons.download}/>"Save the strip"
      </button>
    </header>
    <ol on.pointerleave={@studied = none}>
      for i in 0..pose_count {
        <li style.--order="{i}" on.pointerenter={@studied = i}>
          if @is_printed and playback.fall.poses.get(i) is some(pose) {
            <svg viewBox="-120 -130 240 260" aria-hidden="true"><Pose flight={pose}/></svg>
            <small>{height_text(pose)}</small>
            if mode.is_practice {
              <button
                class="plain"
                aria-label="Pose {i + 1}, at {time_text(pose)}"
                aria-current={pose.ms == playback.shown.flight.ms}
                on.click={review.go_to(pose.ms)}
              ></button>
            }
          }
        </li>
      }
      <li class="last" style.--order="{pose_count}" on.pointerenter={@studied = none}>
        if @is_printed { <SplashPlate/> }
      </li>
    </ol>
  </section>
}

view SplashPlate() {
  live splash = splash_of(playback.fall.flight)

  <svg viewBox="-120 -205 240 260" aria-hidden="true">
    <rect class="water" x="-400" width="800" height="60"/>
    <g transform="scale({@splash.plate_scale()})"><Spray splash={@splash} progress={1.0}/></g>
  </svg>
  <small>"splash"</small>
}

fn save() {
  Files.download(File([strip_file(playback.fall)], file_name(playback.fall), type: "image/svg+xml"))
}
