// Skies to start from.
import ./air { Air, levels_aloft }

pub table Preset | label: Str {
  puffs          | "Fair puffs"
  towers         | "Towers"
  lid            | "Under a lid"
  thunderhead    | "Thunderhead"
  gale           | "Gale aloft"
  desert         | "Desert storm"
  trades         | "Trade winds"
  mackerel       | "Mackerel sky"
  gray           | "Gray day"
}

pub fn Preset.air(self) -> Air {
  match self {
    :puffs => Air {
      temperatures: [24, 9, 8, -7, -22, -38, -52, -55, -55],
      winds: [10, 15, 20, 25, 30, 35, 40, 30, 20],
      ground_humidity: 52,
      humidities_aloft: [52; levels_aloft],
    }
    :towers => Air {
      temperatures: [28, 12, 1, -6, -16, -30, -46, -55, -55],
      winds: [0, 5, 10, 15, 15, 20, 20, 15, 10],
      ground_humidity: 58,
      humidities_aloft: [58; levels_aloft],
    }
    :lid => Air {
      temperatures: [22, 7, -5, 4, -14, -36, -52, -55, -55],
      winds: [0, -5, -30, -40, -30, -20, -10, 0, 0],
      ground_humidity: 62,
      humidities_aloft: [62; levels_aloft],
    }
    :thunderhead => Air {
      temperatures: [30, 14, 1, -12, -26, -41, -48, -48, -50],
      winds: [-10, 0, 10, 20, 30, 45, 55, 40, 25],
      ground_humidity: 55,
      humidities_aloft: [55; levels_aloft],
    }
    :gale => Air {
      temperatures: [27, 11, -2, -15, -30, -42, -44, -46, -48],
      winds: [-20, 20, 55, 85, 110, 120, 120, 90, 60],
      ground_humidity: 60,
      humidities_aloft: [60; levels_aloft],
    }
    :desert => Air {
      temperatures: [41, 21, 3, -11, -25, -40, -52, -52, -54],
      winds: [5, 5, 0, 0, -5, -5, -10, -5, 0],
      ground_humidity: 22,
      humidities_aloft: [22; levels_aloft],
    }
    :trades => Air {
      temperatures: [26, 14, 8, -4, -18, -33, -49, -64, -75],
      winds: [-25, -25, -10, 0, 10, 20, 30, 30, 10],
      ground_humidity: 75,
      humidities_aloft: [40, 15, 15, 15, 15, 15, 15, 15],
    }
    :mackerel => Air {
      temperatures: [18, 10, 0, -13, -27, -42, -54, -56, -56],
      winds: [5, 15, 25, 40, 55, 70, 70, 50, 30],
      ground_humidity: 35,
      humidities_aloft: [40, 60, 96, 36, 93, 63, 20, 20],
    }
    :gray => Air {
      temperatures: [2, 3, -8, -21, -35, -50, -58, -58, -58],
      winds: [5, 5, 5, 5, 5, 5, 5, 5, 5],
      ground_humidity: 90,
      humidities_aloft: [100, 40, 30, 30, 30, 30, 30, 30],
    }
  }
}
