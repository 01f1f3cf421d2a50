// The imaginary pictures. A mentor chooses a subject and colors, and the page draws them.

pub table Motif | label: Str {
  fox           | "Fox"
  whale         | "Whale"
  lighthouse    | "Lighthouse"
  balloon       | "Balloon"
  teapot        | "Teapot"
  moth          | "Moth"
  peaks         | "Peaks"
  tulips        | "Tulips"
}

pub table Colors | label: Str {
  dusk           | "Dusk"
  sea            | "Sea"
  meadow         | "Meadow"
  ember          | "Ember"
  blossom        | "Blossom"
}

pub type PictureTitle = Text
  where not it.is_blank() and it.char_count() <= 40, "Enter a title of up to 40 characters."

pub data Artwork { title: PictureTitle, motif: Motif = :fox, colors: Colors = :dusk }
pub data Picture { key id: Text, art: Artwork }

pub const max_pictures = 8

pub fn art_of(pictures: [Picture], id: Str) -> Artwork {
  pictures.first_where(picture => picture.id == id)?.art
    else panic("a picture stays while an offer asks for it")
}
