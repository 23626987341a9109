import icons { Icon }
import widgets/tooltips
import ../game
import ../rules/weather { Sky, day_count }
import ../words

pub view Forecast() {
  live today = if game.season.stage is :sorting(_) { none } else { some(game.season.day) }

  <ol class="forecast" aria-label="Forecast">
    for day, weather in game.season.forecast key day {
      outlook = words.outlook(weather)

      // Tab stops here for the tooltip. A click leaves the focus alone, so Space still works.
      <li
        aria-current={if @today == day { some("step") } else { none }}
        class.past={day < (@today else day_count)}
        data-tip={outlook}
        tabindex="0"
        on.mousedown={event.prevent_default()}
      >
        <span>"Day {day + 1}"</span>
        <SkyIcon sky={weather.sky}/>
        <span class="frost">
          <Icon name={icons.snowflake}/>
          if weather.frost == :hard { <Icon name={icons.snowflake}/> }
        </span>
        <span class="sr-only">{outlook}</span>
      </li>
    }
  </ol>
  <tooltips.Tooltips/>
}

pub view SkyIcon(sky: Sky) {
  match sky {
    :clear => <Icon name={icons.sun}/>
    :clouds => <Icon name={icons.cloud_sun}/>
    :haze => <Icon name={icons.haze}/>
    :wind => <Icon name={icons.wind}/>
    :shower => <Icon name={icons.cloud_sun_rain}/>
  }
}
