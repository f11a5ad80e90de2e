// The page's state. The season is saved at every change, so a reload carries on where it was.
import storage
import widgets/toasts
import ./forecast { Forecast }
import ./season { Change, Season }

live saved = storage.slot("season", Season())

pub live season = @saved.value

pub live booth = @season.booth

pub live is_morning = @season.phase is :morning

pub live occasion = @season.occasion()

// This is a value of its own, so that the forecast isn't run again at each beat of the afternoon.
live morning_booth = @season.booth

pub live outlook = Forecast(@morning_booth, @occasion)

pub fn prepare(change: Change) {
  @saved.change(it => it.prepare(change)) catch refusal {
    toasts.show(
      match refusal {
        :too_dear =>
          "There isn't enough in the till. Stock and pegs can go back for what they cost."
        :marbles_falling => "Wait until the marbles have landed."
        :largest_board => "This is the largest board there is."
      },
      kind: :warning,
    )
  }
}
