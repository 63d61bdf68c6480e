// The four seasons, with a mark for each day.
import ../rules/calendar { Day, Season, days_in_season, days_in_year, season_of }

pub view YearStrip(day: Day) {
  <div class="year">
    <p class="date">
      if day > days_in_year {
        <b>"Year's end"</b>
      } else {
        <b>"Day {day}"</b>" of {days_in_year} · {season_of(day).title}"
      }
    </p>
    <div class="seasons" aria-hidden="true">
      for i, season in Season.all key i {
        <span class="days season-{season.name}">
          for n in 1..=days_in_season {
            <i
              class.past={i * days_in_season + n < day}
              class.today={i * days_in_season + n == day}
            ></i>
          }
        </span>
      }
    </div>
  </div>
}
