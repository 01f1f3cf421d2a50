// A series that a mentor can open as it is, or edit. Each pitch hints at what its client needs.
import ../share/offers { Needs, Offer, ScriptedOffer }
import ../share/pictures { Artwork, Picture }
import ../share/rights { License, Period, Region, Scope, Use }
import ./state { Heading }

pub const heading = Heading {
  title: "Your first ten years",
  blurb: "You've left art school with three good pictures and rent to pay. Ten clients are about to write. Read closely, since most of them let slip what they really need.",
}

pub const portfolio: List<Picture> = [
  Picture { id: "fox", art: Artwork { title: "Night Fox", motif: :fox, colors: :dusk } },
  Picture { id: "whale", art: Artwork { title: "The Long Swim", motif: :whale, colors: :sea } },
  Picture { id: "tulips", art: Artwork { title: "Tulip Season", motif: :tulips, colors: :meadow } },
]

pub const script: List<ScriptedOffer> = [
  ScriptedOffer {
    offer: Offer {
      client: "Hollow Oak Press",
      pitch: "We adore your fox, and we'd like her on the cover of our bedtime anthology, which will be in bookshops from Dublin to Helsinki. These are just our standard terms. Everybody signs them.",
      license: License {
        picture_id: "fox",
        scope: Scope {
          regions: Region.all,
          uses: [:books, :products, :digital],
          period: Period { first: 1, last: 10 },
        },
        is_exclusive: true,
      },
      fee: 2_400,
      patience: 2,
    },
    needs: Needs { regions: [:europe], uses: [:books], min_years: 3, latest_start: 1 },
    lesson: "Standard terms are an opening bid. The toys and apps that this publisher swept up were worth many times their fee.",
  },
  ScriptedOffer {
    offer: Offer {
      client: "Tidewater Magazine",
      pitch: "Your whale would open our feature on the coast of Maine. It isn't exclusive, so you have nothing to lose. Our lawyer added advertising, just in case.",
      license: License {
        picture_id: "whale",
        scope: Scope {
          regions: [:north_america, :europe],
          uses: [:editorial, :advertising, :digital],
          period: Period { first: 1, last: 6 },
        },
        is_exclusive: false,
      },
      fee: 600,
      patience: 3,
    },
    needs: Needs { regions: [:north_america], uses: [:editorial], min_years: 1, latest_start: 1 },
    lesson: "A license that isn't exclusive still costs you something. While it runs, you can't promise anyone else that they'll be the only one.",
  },
  ScriptedOffer {
    offer: Offer {
      client: "Marigold Tea Company",
      pitch: "We sell tea across Europe, and one day, who knows? Your tulips would go on our spring tins. We redesign those about every three years.",
      license: License {
        picture_id: "tulips",
        scope: Scope {
          regions: [:europe, :asia, :oceania],
          uses: [:advertising, :packaging],
          period: Period { first: 1, last: 7 },
        },
        is_exclusive: true,
      },
      fee: 3_200,
      patience: 2,
    },
    needs: Needs { regions: [:europe], uses: [:packaging], min_years: 3, latest_start: 2 },
    lesson: "Listen for what a client does today, and license that. If “one day” comes, they can come back and pay for it.",
  },
  ScriptedOffer {
    offer: Offer {
      client: "Pixel Burrow",
      pitch: "We're four people in Seoul, making a puzzle game about a fox who can't sleep. A game like ours sells for a couple of years.",
      license: License {
        picture_id: "fox",
        scope: Scope {
          regions: [:north_america, :asia],
          uses: [:digital],
          period: Period { first: 2, last: 4 },
        },
        is_exclusive: false,
      },
      fee: 1_800,
      patience: 2,
    },
    needs: Needs { regions: [:asia], uses: [:digital], min_years: 2, latest_start: 3 },
    lesson: "Short, narrow and fairly paid. Deals like this are how one picture earns again and again, if you've kept the rights.",
  },
  ScriptedOffer {
    offer: Offer {
      client: "Stockpile Images",
      pitch: "Earn while you sleep! Join the two million pictures that bloggers and newsrooms browse every day. We're too busy to haggle.",
      license: License {
        picture_id: "whale",
        scope: Scope { regions: Region.all, uses: Use.all, period: Period { first: 3, last: 10 } },
        is_exclusive: false,
      },
      fee: 900,
      patience: 1,
    },
    needs: Needs {
      regions: [:north_america, :europe],
      uses: [:editorial, :digital],
      min_years: 5,
      latest_start: 4,
    },
    lesson: "Everything, everywhere, for pocket money. This rules out any exclusive deal on the whale for eight years. Sometimes the answer is no.",
  },
  ScriptedOffer {
    offer: Offer {
      client: "Sakura Soap Works",
      pitch: "We'd love to wrap our gift soaps in your tulips. We've been in Kyoto for ninety years, so we can wait for the right picture, but a new line needs two years on the shelf.",
      license: License {
        picture_id: "tulips",
        scope: Scope {
          regions: [:asia],
          uses: [:packaging, :products],
          period: Period { first: 4, last: 9 },
        },
        is_exclusive: true,
      },
      fee: 5_500,
      patience: 3,
    },
    needs: Needs { regions: [:asia], uses: [:packaging], min_years: 2, latest_start: 8 },
    lesson: "A blocked offer isn't always a lost one. Look at when the earlier contract ends, and offer the years that follow.",
  },
  ScriptedOffer {
    offer: Offer {
      client: "Blue Meridian Ferries",
      pitch: "Picture your whale forty feet long, on every poster from Marseille to Athens. For this money, nobody else can be advertising with it.",
      license: License {
        picture_id: "whale",
        scope: Scope {
          regions: [:europe, :africa],
          uses: [:advertising],
          period: Period { first: 5, last: 7 },
        },
        is_exclusive: true,
      },
      fee: 12_000,
      patience: 2,
    },
    needs: Needs { regions: [:europe], uses: [:advertising], min_years: 2, latest_start: 6 },
    lesson: "Exclusive advertising pays the most, and it's the right that small clients ask for just in case. Don't throw it in for free.",
  },
  ScriptedOffer {
    offer: Offer {
      client: "Plush Republic",
      pitch: "An American toy chain wants a cuddly fox for the next two holiday seasons. We'd take a few more years and markets, to be safe.",
      license: License {
        picture_id: "fox",
        scope: Scope {
          regions: [:north_america, :latin_america, :europe],
          uses: [:packaging, :products],
          period: Period { first: 6, last: 10 },
        },
        is_exclusive: true,
      },
      fee: 8_000,
      patience: 2,
    },
    needs: Needs { regions: [:north_america], uses: [:products], min_years: 2, latest_start: 6 },
    lesson: "Even a good offer can be too long. They told you that they needed two seasons, and the rest was insurance at your expense.",
  },
  ScriptedOffer {
    offer: Offer {
      client: "Colibrí Libros",
      pitch: "We're printing a small book of garden poems in Bogotá. We've asked for exactly what we need, and not a day more.",
      license: License {
        picture_id: "tulips",
        scope: Scope {
          regions: [:latin_america],
          uses: [:books],
          period: Period { first: 7, last: 9 },
        },
        is_exclusive: false,
      },
      fee: 1_100,
      patience: 1,
    },
    needs: Needs { regions: [:latin_america], uses: [:books], min_years: 3, latest_start: 7 },
    lesson: "Not every offer is a trap. When the terms already fit the job, haggling only loses you a client.",
  },
  ScriptedOffer {
    offer: Offer {
      client: "Lantern Pictures",
      pitch: "Your fox is going to be a star. We're making three seasons for streaming in America and Europe, with posters to match. Toys would be a nice extra.",
      license: License {
        picture_id: "fox",
        scope: Scope {
          regions: Region.all,
          uses: [:advertising, :products, :digital],
          period: Period { first: 8, last: 10 },
        },
        is_exclusive: true,
      },
      fee: 20_000,
      patience: 2,
    },
    needs: Needs {
      regions: [:north_america, :europe],
      uses: [:advertising, :digital],
      min_years: 3,
      latest_start: 8,
    },
    lesson: "You can't know which picture will take off, or when. That's the reason to keep each license short, and no wider than the job.",
  },
]
