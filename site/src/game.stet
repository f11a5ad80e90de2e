// The page's state. The season is saved at every change, so a reload carries on where it was.
import storage
import widgets/toasts
import ./season { Change, Season }

live saved = storage.slot("season", Season())

pub live season = @saved.value

pub live booth = @season.booth

pub fn prepare(change: Change) {
  @saved.change(it => it.prepare(change)) catch refusal {
    toasts.show(
      match refusal {
        :too_dear =>
          "There isn't enough in the till. Stock and pegs can go back for what they cost."
        :marbles_falling => "Wait until the marbles have landed."
        :largest_board => "This is the largest board there is."
      },
      kind: :warning,
    )
  }
}
