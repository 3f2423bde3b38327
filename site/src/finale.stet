// The reward for a solved puzzle, which replays the dance from the opening ring.
import icons { Icon }
import widgets/tabs
import ./arrivals { Arrivals }
import ./board { Board }
import ./choreography { end_of, rest_of, size_at, start_of }
import ./dance { Dance }
import ./dancer { opening_size }
import ./music
import ./portrait { Portrait }
import ./scene { Scene }
import ./toolbar { Toolbar }
import ./wording { caption }

type Showing = dance | rings

pub view Finale(dance: Dance) {
  var showing = Showing.rings
  var seconds = 0.0
  var is_playing = not Window.matches_media("(prefers-reduced-motion: reduce)")

  live size = size_at(dance, @seconds)

  // The finished rings are left up for a moment, so that the last name is seen to land.
  task open_curtain {
    await sleep(1.2s)
    @showing = :dance
    Window.scroll_into_view("stage")
  }

  task play {
    run while @is_playing and @showing == :dance

    var last_frame = await Window.next_frame()
    loop {
      now = await Window.next_frame()

      // A hidden tab gets no frames, so a long gap counts as a short one.
      @seconds += min(now - last_frame, 250.0) / 1000.0
      last_frame = now
    }
  }

  task accompany {
    run while music.is_on and @is_playing and @showing == :dance

    await music.play()
  }

  fn jump_to(target: Int) {
    @seconds = if @is_playing { start_of(target) + 0.01 } else { rest_of(target) }
    @showing = :dance
  }

  <div class="cast">
    <ol class="timeline" aria-label="The order of arrival">
      for moment in opening_size..=dance.size {
        <li>
          <Moment
            dance={dance}
            size={moment}
            is_current={moment == @size}
            on.click={jump_to(moment)}
          />
        </li>
      }
    </ol>
    <Toolbar/>
  </div>
  <div class="stage" id="stage">
    <div class="controls">
      <tabs.Tabs
        id="finale"
        aria-label="Show"
        items={Showing.all}
        selected={@showing}
        on.select={@showing = value}
      >
        view label(tab) { "The {tab.name}" }
      </tabs.Tabs>
      if @showing == :dance {
        <button class="ghost" on.click={@is_playing = not @is_playing}>
          if @is_playing {
            <Icon name={icons.pause}/>"Pause"
          } else {
            <Icon name={icons.play}/>"Play"
          }
        </button>
        <button class="ghost" on.click={(@seconds, @is_playing) = (0.0, true)}>
          <Icon name={icons.skip_back}/>"Replay"
        </button>
        <button class="ghost" aria-pressed={music.is_on} on.click={music.toggle()}>
          <Icon name={if music.is_on { icons.volume_2 } else { icons.volume_x }}/>"Music"
        </button>
      }
    </div>
    <tabs.Panel id="finale">
      match @showing {
        :dance => {
          <Scene dance={dance} seconds={@seconds}/>
          <p class="caption" aria-live="polite">
            if @seconds < end_of(dance.size) {
              "{caption(dance, @size)}"
            } else {
              "The ring is complete. Visca!"
            }
          </p>
        }
        :rings => <div class="finished"><Board/><Arrivals/></div>
      }
    </tabs.Panel>
  </div>
}

view Moment(dance: Dance, size: Int, is_current: Bool, ...button) {
  <button class="plain moment" aria-current={if is_current { "step" }} ...>
    if size == opening_size {
      <span class="trio">
        for dancer in dance.opening().dancers { <Portrait dancer={dancer}/> }
      </span>
      <b>"Opening"</b>
    } else {
      newcomer = dance.steps[size - opening_size - 1].newcomer
      <Portrait dancer={newcomer}/>
      <span data-dancer={newcomer.name}>
        <small>"{size}th "</small><b>{newcomer.given_name}</b>
      </span>
    }
  </button>
}
