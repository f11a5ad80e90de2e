// The page's state. The season is saved at every change, so a reload carries on where it was.
import storage
import ./season { Season }

live saved = storage.slot("season", Season())

pub live season = @saved.value

pub live booth = @season.booth
