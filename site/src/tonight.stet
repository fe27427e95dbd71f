// The screens for the nightly tower.
import locale
import router
import time
import ./layout { Layout, NotFound }
import ./nightly
import ./play { Play }
import ./progress

// The tower gets its date's address, so that it stays put at midnight and can be sent to a friend.
view Tonight() at "/tonight" in Layout {
  task open_today {
    now = Clock.now()
    router.replace("/date/{locale.local_date(now) else time.date(now)}")
  }

  <main></main>
}

view DatedNight(day: time.Date) at "/date/{day}" in Layout {
  live found = nightly.night_of(day)

  if @found is some(night) {
    <Play
      night={night}
      games={progress.games}
      eyebrow="The night of {locale.date(day, style: :long)}"
    >
      if day.plus_days(-1) is some(eve) and nightly.has_night(eve) {
        <a class="button primary" href="/date/{eve}">"Play the night before"</a>
      }
    </Play>
  } else {
    <NotFound/>
  }
}
