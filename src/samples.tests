// Readings files that the owner sent in. In the steady ones, nothing drains and uptake never slows.
import ./helpers { hour }
import ./sheet { time_text }

fn file(first_hour: Int, interval: Duration, moistures: Str) -> Text {
  var text = "time,50cm\n"
  for index, moisture in moistures.words().list() {
    text.add("{time_text(hour(first_hour) + interval * index)},{moisture}\n")
  }

  text
}

// 0.4 points a day, with noise of 0.1.
pub fn steady_hourly() -> Text {
  moistures = """
    29.80 30.20 30.00 30.10 29.90 30.00 29.90 30.20 29.90 29.90 29.90 29.80 29.80 29.80 29.70 29.60
    29.50 29.50 29.70 29.50 29.60 29.60 29.50 29.50 29.70 29.70 29.60 29.60 29.60 29.50 29.70 29.70
    29.60 29.50 29.60 29.30 29.20 29.40 29.20 29.20 29.20 29.30 29.40 29.20 29.00 29.20 29.20 29.00
    29.00 29.40 29.10 29.20 29.10 29.10 29.20 29.20 29.00 29.00 29.20 29.10 28.90 29.10 29.00 28.90
    28.90 28.90 28.90 28.90 28.90 28.70 28.70 28.70 28.80 28.80 28.80 28.80 29.00 28.90 28.80 28.80
    28.50 28.80 28.70 28.60 28.40 28.70 28.50 28.60 28.30 28.30 28.50 28.40 28.30 28.30 28.40 28.40
    28.40 28.50 28.30 28.60 28.50 28.50 28.60 28.40 28.30 28.30 28.10 28.20 28.10 28.10 28.10 28.20
    28.10 28.00 27.90 28.10 27.90 28.00 28.20 28.20 27.90 28.20 27.80 28.00 28.00 27.90 28.20 27.90
    27.90 27.80 27.90 27.90 27.90 27.70 27.70 27.80 27.60 27.90 27.60 27.60 27.60 27.60 27.60 27.60
    27.80 27.60 27.50 27.60 27.70 27.60 27.50 27.50 27.60 27.50 27.50 27.50 27.40 27.40 27.20 27.40
    27.30 27.20 27.20 27.20 27.20 27.20 27.10 27.20 27.20 27.30 27.20 27.10 27.10 27.10 27.10 27.10
    27.30 27.10 27.10 27.10 27.00 26.90 27.00 27.00 26.90 27.00 26.90 26.80 26.90 26.80 26.60 27.00
    26.90 26.70 26.70 26.90 26.70 26.70 26.70 26.70 26.90 26.90 26.50 26.80 26.80 26.60 26.60 26.60
    26.50 26.40 26.40 26.40 26.30 26.50 26.40 26.30 26.30 26.50 26.30 26.40 26.30 26.30 26.40 26.40
    26.30 26.20 26.10 26.20 26.20 26.30 26.20 26.10 26.30 26.10 26.10 25.90 26.00 26.20 26.10 25.90
    """
  file(0, 1h, moistures)
}

// 0.25 points a day, with noise of 0.03.
pub fn steady_faint() -> Text {
  moistures = """
    30.01 30.03 29.99 29.98 30.01 29.98 30.02 30.01 29.94 29.99 30.00 29.88 29.88 29.84 29.89 29.82
    29.84 29.82 29.79 29.76 29.73 29.73 29.75 29.77 29.75 29.78 29.81 29.82 29.72 29.77 29.74 29.70
    29.67 29.67 29.66 29.60 29.65 29.58 29.60 29.59 29.56 29.52 29.54 29.53 29.47 29.47 29.54 29.50
    29.51 29.52 29.50 29.49 29.50 29.47 29.51 29.49 29.49 29.43 29.39 29.38 29.39 29.36 29.35 29.38
    29.31 29.32 29.30 29.23 29.26 29.22 29.26 29.23 29.23 29.27 29.27 29.21 29.23 29.27 29.25 29.18
    29.17 29.16 29.19 29.19 29.12 29.13 29.11 29.07 29.09 29.07 29.00 29.01 28.97 29.02 28.97 28.99
    28.98 28.97 29.04 29.00 28.94 29.04 28.99 28.98 28.94 28.98 28.94 28.89 28.85 28.91 28.82 28.86
    28.86 28.83 28.81 28.81 28.79 28.71 28.77 28.76 28.72 28.71 28.76 28.75 28.73 28.77 28.69 28.73
    28.72 28.73 28.67 28.68 28.60 28.60 28.62 28.60 28.62 28.52 28.51 28.53 28.49 28.48 28.45 28.46
    28.42 28.52 28.53 28.52 28.57 28.46 28.47 28.53 28.48 28.44 28.39 28.42 28.40 28.36 28.34 28.32
    28.33 28.33 28.32 28.26 28.28 28.27 28.28 28.17 28.26 28.26 28.28 28.27 28.25 28.21 28.20 28.20
    28.23 28.18 28.14 28.18 28.13 28.12 28.14 28.06 28.10 28.02 28.05 28.00 28.03 28.01 28.00 27.99
    27.96 28.01 27.99 28.04 28.01 28.02 28.01 27.97 27.97 27.95 27.92 27.88 27.85 27.85 27.83 27.82
    27.78 27.84 27.81 27.79 27.76 27.72 27.74 27.78 27.74 27.78 27.70 27.70 27.72 27.78 27.71 27.78
    27.69 27.73 27.68 27.64 27.66 27.59 27.59 27.56 27.64 27.57 27.52 27.56 27.50 27.47 27.56 27.48
    27.47 27.47 27.54 27.53 27.54 27.44 27.52 27.49 27.51 27.45 27.40 27.39 27.45 27.40 27.36 27.33
    27.33 27.30 27.30 27.27 27.25 27.24 27.27 27.30 27.24 27.22 27.26 27.21 27.27 27.25 27.22 27.21
    27.19 27.23 27.14 27.16 27.15 27.11 27.11 27.06 27.06 27.10 27.07 27.04 27.01 27.04 27.04 27.00
    26.98 27.01 26.92 26.96 27.03 27.04 27.01 26.99 26.94 27.01 26.90 26.93 26.94 26.88 26.84 26.83
    26.80 26.80 26.75 26.71 26.81 26.71 26.78 26.81 26.73 26.69 26.78 26.73 26.73 26.78 26.72 26.72
    26.71 26.64 26.68 26.66 26.64 26.61 26.63 26.58 26.56 26.53 26.54 26.50 26.42 26.50 26.53 26.51
    """
  file(0, 1h, moistures)
}

// 0.8 points a day, with noise of 0.2.
pub fn steady_fast() -> Text {
  moistures = """
    29.66 30.36 30.05 30.16 29.87 30.07 29.88 30.36 29.92 30.01 30.08 29.88 30.02 29.90 29.80 29.69
    29.44 29.51 29.82 29.62 29.70 29.76 29.57 29.54 29.89 29.80 29.61 29.49 29.47 29.22 29.74 29.66
    29.46 29.42 29.51 28.94 28.79 29.29 28.92 28.99 29.00 29.27 29.43 29.09 28.79 29.26 29.20 28.85
    28.89 29.57 29.08 29.15 28.98 29.06 29.27 29.28 28.99 29.03 29.40 29.33 28.97 29.40 29.12 29.06
    29.02 29.03 29.16 29.06 29.24 28.72 28.79 28.77 28.86 28.74 28.72 28.77 29.22 28.87 28.65 28.74
    28.23 28.78 28.53 28.48 28.05 28.73 28.28 28.55 28.05 28.09 28.48 28.26 28.23 28.22 28.41 28.50
    28.41 28.53 28.28 28.74 28.53 28.60 28.78 28.40 28.38 28.41 28.10 28.32 28.14 28.16 28.13 28.41
    28.23 28.13 27.96 28.37 27.96 28.21 28.45 28.41 27.95 28.34 27.66 27.97 27.87 27.69 28.26 27.72
    27.72 27.55 27.80 27.82 27.81 27.57 27.44 27.70 27.43 27.98 27.53 27.51 27.69 27.56 27.61 27.51
    27.95 27.56 27.41 27.52 27.72 27.51 27.50 27.53 27.65 27.66 27.60 27.61 27.53 27.67 27.29 27.67
    27.48 27.26 27.22 27.39 27.31 27.26 27.09 27.22 27.28 27.48 27.12 27.04 26.95 27.00 26.82 26.92
    27.25 26.95 26.92 26.95 26.87 26.59 26.92 26.89 26.72 26.95 26.88 26.71 26.96 26.75 26.38 27.14
    27.09 26.64 26.68 26.94 26.54 26.66 26.64 26.58 27.07 27.08 26.39 27.00 27.05 26.87 26.79 26.74
    26.68 26.58 26.61 26.48 26.30 26.66 26.52 26.33 26.22 26.59 26.12 26.40 26.24 26.06 26.19 26.24
    26.10 25.97 25.83 26.11 25.96 26.28 26.05 25.97 26.43 25.95 26.12 25.70 26.02 26.39 26.15 25.77
    25.60 25.66 26.33 25.57 26.09 25.95 26.32 26.07 26.28 25.93 26.30 26.45 25.86 26.26 25.95 26.01
    25.88 25.63 25.72 25.54 25.56 25.87 25.72 26.05 25.57 25.78 25.76 25.45 25.36 25.83 25.13 25.15
    25.65 25.69 25.22 25.45 25.18 25.25 25.29 25.03 25.61 25.27 25.32 25.44 25.09 25.49 25.37 25.25
    25.22 25.41 24.87 25.23 25.04 25.13 24.90 25.25 24.95 25.27 24.97 25.28 24.91 25.35 25.32 25.10
    24.98 25.19 24.95 25.09 25.20 24.52 24.93 24.91 24.90 24.75 24.63 24.81 24.83 24.82 24.87 24.61
    24.98 24.41 24.61 24.49 24.42 24.24 24.59 24.42 24.63 24.32 24.46 24.48 24.43 24.37 24.48 24.04
    25.03 24.37 24.10 24.14 24.51 24.18 24.45 24.08 24.27 24.40 24.43 24.86 24.61 24.65 24.69 24.54
    24.35 24.46 24.32 24.07 24.36 23.97 24.01 23.86 24.16 23.94 23.93 23.96 24.06 24.01 23.60 23.91
    23.84 24.22 23.70 24.17 23.66 23.41 23.70 23.81 23.51 23.37 23.62 23.85 23.54 23.49 23.47 23.88
    23.78 23.58 23.29 23.63 23.73 23.57 23.74 23.37 23.22 23.54 23.55 23.53 23.63 23.84 23.36 23.48
    23.24 23.49 23.45 23.81 23.45 23.35 23.63 23.16 23.51 23.32 23.16 23.20 23.22 23.23 22.73 22.83
    23.23 23.24 22.60 22.83 23.29 22.52 22.85 22.88 22.77 22.83 22.49 23.18 22.59 22.78 23.11 23.12
    23.03 22.47 22.56 22.96 22.47 22.69 22.71 22.61 23.07 22.63 22.87 22.58 22.95 22.87 22.76 22.75
    22.64 22.82 22.69 22.73 22.73 22.75 22.74 22.34 22.35 22.50 22.15 22.55 22.41 22.50 22.31 22.10
    22.09 22.17 22.27 22.37 22.08 22.14 21.75 22.13 21.61 21.87 22.17 21.94 22.06 21.99 21.72 22.17
    """
  file(0, 30m, moistures)
}

// 0.4 points a day, with noise of 0.2.
pub fn steady_short() -> Text {
  moistures = """
    30.10 30.50 30.20 30.20 30.10 30.10 30.10 30.00 29.90 29.80 29.80 30.10 30.10 30.30 30.10 30.00
    30.10 29.90 29.60 30.10 29.80 29.90 29.80 30.50 30.10 29.90 29.60 30.00 29.60 30.00 29.50 29.70
    29.90 29.50 29.70 29.70 29.90 29.60 29.80 30.10 29.30 29.40 29.70 29.50 29.30 29.90 29.80 29.90
    29.90 29.80 29.50 29.10 29.70 29.40 29.60 29.70 29.40 29.60 30.00 29.80 29.30 29.60 29.60 29.70
    29.70 29.50 29.50 29.70 29.20 29.70 29.60 29.40 29.30 29.50 29.10 28.90 29.50 29.70 29.30 29.40
    29.30 29.10 29.40 29.50 29.30 29.40 29.00 29.30 29.10 29.10 29.30 29.20 29.40 29.40 29.00 29.50
    28.90 29.20 29.30 29.20 29.30 29.20 29.00 29.40 29.20 29.00 29.20 29.20 29.30 29.10 29.20 29.10
    29.50 29.10 29.40 29.10 29.30 29.50 29.00 29.10 28.80 28.90 28.90 29.00 29.20 29.10 28.80 29.00
    28.60 29.00 28.80 28.70 28.70 29.00 28.80 28.90 28.70 28.80 28.80 28.50 28.80 28.80 28.70 29.00
    29.20 29.10 28.80 28.60 28.80 28.70 28.80 29.00 28.80 28.50 29.10 28.80 29.10 28.60 29.30 28.50
    28.80 28.90 28.20 28.50 28.40 29.00 28.80 28.40 28.30 28.30 28.60 28.40 28.60 28.40 28.20 28.90
    28.60 28.40 28.40 28.70 28.60 28.20 28.70 28.30 28.50 28.20 28.30 28.60 28.20 28.40 28.50 28.30
    28.70 28.50 28.40 28.60 28.70 28.70 28.40 28.60 28.50 28.20 28.30 28.80 28.20 28.50 28.70 28.30
    28.30 28.20 28.40 28.10 28.40 28.10 28.30 27.90 28.00 28.40 28.30 27.60 28.50 28.00 28.30 28.30
    28.10 28.00 27.70 28.20 28.40 27.80 28.30 28.20 28.20 27.80 28.00 28.10 28.30 27.80 27.90 27.80
    """
  file(0, 30m, moistures)
}

// It drains to 30%, and uptake slows from 1 point a day to 0.4 at 24%, with no noise.
pub fn clean() -> Text {
  moistures = """
    33.00 32.67 32.33 32.00 31.67 31.33 31.00 31.00 31.00 31.00 31.00 31.00 31.00 31.00 31.00 31.00
    31.00 31.00 31.00 31.00 31.00 31.00 31.00 31.00 31.00 30.83 30.67 30.50 30.33 30.17 30.00 30.00
    30.00 30.00 30.00 30.00 30.00 30.00 30.00 30.00 30.00 30.00 30.00 30.00 30.00 30.00 30.00 30.00
    30.00 30.00 30.00 30.00 30.00 30.00 30.00 30.00 30.00 29.93 29.86 29.79 29.71 29.64 29.57 29.50
    29.43 29.36 29.29 29.21 29.14 29.07 29.00 29.00 29.00 29.00 29.00 29.00 29.00 29.00 29.00 29.00
    29.00 28.93 28.86 28.79 28.71 28.64 28.57 28.50 28.43 28.36 28.29 28.21 28.14 28.07 28.00 28.00
    28.00 28.00 28.00 28.00 28.00 28.00 28.00 28.00 28.00 27.93 27.86 27.79 27.71 27.64 27.57 27.50
    27.43 27.36 27.29 27.21 27.14 27.07 27.00 27.00 27.00 27.00 27.00 27.00 27.00 27.00 27.00 27.00
    27.00 26.93 26.86 26.79 26.71 26.64 26.57 26.50 26.43 26.36 26.29 26.21 26.14 26.07 26.00 26.00
    26.00 26.00 26.00 26.00 26.00 26.00 26.00 26.00 26.00 25.93 25.86 25.79 25.71 25.64 25.57 25.50
    25.43 25.36 25.29 25.21 25.14 25.07 25.00 25.00 25.00 25.00 25.00 25.00 25.00 25.00 25.00 25.00
    25.00 24.93 24.86 24.79 24.71 24.64 24.57 24.50 24.43 24.36 24.29 24.21 24.14 24.07 24.00 24.00
    24.00 24.00 24.00 24.00 24.00 24.00 24.00 24.00 24.00 23.97 23.94 23.91 23.89 23.86 23.83 23.80
    23.77 23.74 23.71 23.69 23.66 23.63 23.60 23.60 23.60 23.60 23.60 23.60 23.60 23.60 23.60 23.60
    23.60 23.57 23.54 23.51 23.49 23.46 23.43 23.40 23.37 23.34 23.31 23.29 23.26 23.23 23.20 23.20
    23.20 23.20 23.20 23.20 23.20 23.20 23.20 23.20 23.20 23.17 23.14 23.11 23.09 23.06 23.03 23.00
    22.97 22.94 22.91 22.89 22.86 22.83 22.80 22.80 22.80 22.80 22.80 22.80 22.80 22.80 22.80 22.80
    22.80 22.77 22.74 22.71 22.69 22.66 22.63 22.60 22.57 22.54 22.51 22.49 22.46 22.43 22.40 22.40
    22.40 22.40 22.40 22.40 22.40 22.40 22.40 22.40
    """
  file(22, 1h, moistures)
}

// Uptake slows from 0.3 points a day to 0.1 at 27%, with no noise.
pub fn faint_and_quiet() -> Text {
  moistures = """
    30.00 30.00 30.00 30.00 30.00 30.00 30.00 30.00 30.00 29.98 29.96 29.94 29.91 29.89 29.87 29.85
    29.83 29.81 29.79 29.76 29.74 29.72 29.70 29.70 29.70 29.70 29.70 29.70 29.70 29.70 29.70 29.70
    29.70 29.68 29.66 29.64 29.61 29.59 29.57 29.55 29.53 29.51 29.49 29.46 29.44 29.42 29.40 29.40
    29.40 29.40 29.40 29.40 29.40 29.40 29.40 29.40 29.40 29.38 29.36 29.34 29.31 29.29 29.27 29.25
    29.23 29.21 29.19 29.16 29.14 29.12 29.10 29.10 29.10 29.10 29.10 29.10 29.10 29.10 29.10 29.10
    29.10 29.08 29.06 29.04 29.01 28.99 28.97 28.95 28.93 28.91 28.89 28.86 28.84 28.82 28.80 28.80
    28.80 28.80 28.80 28.80 28.80 28.80 28.80 28.80 28.80 28.78 28.76 28.74 28.71 28.69 28.67 28.65
    28.63 28.61 28.59 28.56 28.54 28.52 28.50 28.50 28.50 28.50 28.50 28.50 28.50 28.50 28.50 28.50
    28.50 28.48 28.46 28.44 28.41 28.39 28.37 28.35 28.33 28.31 28.29 28.26 28.24 28.22 28.20 28.20
    28.20 28.20 28.20 28.20 28.20 28.20 28.20 28.20 28.20 28.18 28.16 28.14 28.11 28.09 28.07 28.05
    28.03 28.01 27.99 27.96 27.94 27.92 27.90 27.90 27.90 27.90 27.90 27.90 27.90 27.90 27.90 27.90
    27.90 27.88 27.86 27.84 27.81 27.79 27.77 27.75 27.73 27.71 27.69 27.66 27.64 27.62 27.60 27.60
    27.60 27.60 27.60 27.60 27.60 27.60 27.60 27.60 27.60 27.58 27.56 27.54 27.51 27.49 27.47 27.45
    27.43 27.41 27.39 27.36 27.34 27.32 27.30 27.30 27.30 27.30 27.30 27.30 27.30 27.30 27.30 27.30
    27.30 27.28 27.26 27.24 27.21 27.19 27.17 27.15 27.13 27.11 27.09 27.06 27.04 27.02 27.00 27.00
    27.00 27.00 27.00 27.00 27.00 27.00 27.00 27.00 27.00 26.99 26.99 26.98 26.97 26.96 26.96 26.95
    26.94 26.94 26.93 26.92 26.91 26.91 26.90 26.90 26.90 26.90 26.90 26.90 26.90 26.90 26.90 26.90
    26.90 26.89 26.89 26.88 26.87 26.86 26.86 26.85 26.84 26.84 26.83 26.82 26.81 26.81 26.80 26.80
    26.80 26.80 26.80 26.80 26.80 26.80 26.80 26.80 26.80 26.79 26.79 26.78 26.77 26.76 26.76 26.75
    26.74 26.74 26.73 26.72 26.71 26.71 26.70 26.70 26.70 26.70 26.70 26.70 26.70 26.70 26.70 26.70
    26.70 26.69 26.69 26.68 26.67 26.66 26.66 26.65 26.64 26.64 26.63 26.62 26.61 26.61 26.60 26.60
    26.60 26.60 26.60 26.60 26.60 26.60 26.60 26.60 26.60 26.59 26.59 26.58 26.57 26.56 26.56 26.55
    26.54 26.54 26.53 26.52 26.51 26.51 26.50 26.50 26.50 26.50 26.50 26.50 26.50 26.50 26.50 26.50
    26.50 26.49 26.49 26.48 26.47 26.46 26.46 26.45 26.44 26.44 26.43 26.42 26.41 26.41 26.40 26.40
    26.40 26.40 26.40 26.40 26.40 26.40 26.40 26.40
    """
  file(22, 1h, moistures)
}

// Uptake slows from 1 point a day to 0.2 at 23%, with noise of 0.1.
pub fn plain_and_noisy() -> Text {
  moistures = """
    30.20 29.90 30.00 30.00 30.10 29.90 30.00 29.90 29.90 29.80 29.80 29.80 29.60 29.70 29.50 29.20
    29.50 29.30 29.20 29.20 29.20 29.10 28.90 29.00 28.80 29.10 28.90 29.00 29.00 29.00 29.00 29.00
    28.60 28.90 28.80 28.70 28.90 28.50 28.60 28.30 28.40 28.20 28.10 28.40 28.20 28.10 28.00 27.80
    27.90 28.00 27.80 28.00 27.80 28.00 27.90 28.20 28.10 27.90 27.70 27.70 27.70 27.50 27.60 27.60
    27.40 27.30 27.40 27.20 27.20 27.00 27.20 27.00 26.90 27.00 26.90 26.90 27.00 27.10 26.80 27.00
    27.00 26.90 26.90 26.60 26.80 26.60 26.60 26.50 26.40 26.30 26.30 26.40 26.20 26.10 26.00 25.90
    26.10 26.20 25.90 26.10 26.10 26.00 26.10 26.10 26.20 26.10 26.00 25.80 25.80 25.70 25.60 25.40
    25.50 25.50 25.30 25.20 25.20 25.10 25.10 25.00 24.90 24.90 25.10 25.10 25.10 25.00 25.00 24.80
    25.10 24.80 25.00 24.70 24.60 24.70 24.50 24.40 24.50 24.40 24.30 24.20 24.10 24.00 23.90 24.00
    24.10 24.00 23.90 23.90 24.10 24.00 24.00 24.00 24.10 23.90 24.00 23.90 23.40 23.60 23.90 23.40
    23.40 23.50 23.30 23.30 23.00 22.90 23.00 22.90 22.90 23.10 23.00 23.00 23.00 23.00 23.00 22.90
    23.10 23.00 23.00 23.00 22.80 22.90 22.90 23.00 22.90 23.10 23.00 22.80 22.70 22.90 22.80 22.80
    22.70 22.90 22.80 22.80 22.80 22.70 22.60 22.80 22.70 22.70 22.90 22.70 22.90 22.70 22.80 22.80
    22.80 22.50 22.80 22.70 22.50 22.70 22.60 22.70 22.70 22.60 22.40 22.80 22.70 22.70 22.60 22.70
    22.50 22.70 22.60 22.50 22.60 22.60 22.70 22.60 22.30 22.30 22.40 22.40 22.30 22.30 22.40 22.30
    22.30 22.50 22.40 22.30 22.30 22.40 22.60 22.30 22.60 22.30 22.40 22.40 22.30 22.30 22.20 22.40
    22.40 22.20 22.30 22.20 22.00 22.50 22.30 22.30 22.20 22.20 22.40 22.00 22.20 22.20 22.20 22.30
    22.10 22.10 22.10 22.20 22.20 22.20 22.30 22.00 22.20 22.10 22.00 22.00 22.10 21.90 22.00 21.90
    22.20 22.00 21.90 22.00 22.00 22.00 21.80 21.90 22.10 22.10 21.90 22.00 21.90 21.70 21.90 21.80
    22.00 21.90 21.90 21.70 21.80 21.60 21.80 21.90 21.70 21.90 21.90 21.80 21.90 21.80 21.80 21.60
    """
  file(22, 1h, moistures)
}

// Has a row for each of the moistures at 100 cm. The probe at 30 cm steps up at 09:00 on 2 June.
fn under_a_step(after: Str, moistures: Str) -> Text {
  var text = "time,30cm,100cm\n"
  for index, moisture in moistures.words().list() {
    upper = if index < 33 * 4 { "20.00" } else { after }
    text.add("{time_text(hour(0) + 15m * index)},{upper},{moisture}\n")
  }

  text
}

// The deep probe has noise of 0.35, and no water reaches it.
pub fn flickering() -> Text {
  moistures = """
    20.47 20.53 20.02 19.72 19.60 20.01 19.63 19.48 20.07 20.05 20.20 19.67 20.00 19.98 19.45 20.20
    20.12 20.87 20.07 19.95 20.45 20.07 20.33 19.87 20.08 20.37 20.25 20.05 19.61 20.16 20.03 20.26
    20.08 20.40 19.98 20.07 20.24 19.60 19.85 19.82 20.72 19.97 20.24 20.23 19.90 19.44 20.35 19.85
    20.26 19.53 19.84 20.46 20.52 19.53 19.52 19.98 20.26 20.06 20.11 19.64 20.21 20.41 19.84 19.48
    19.72 20.28 19.37 19.97 19.64 19.95 19.91 20.01 20.55 20.15 20.48 19.95 19.83 20.14 18.97 19.99
    20.06 19.55 20.17 19.80 19.11 19.92 19.64 19.81 19.94 20.45 20.04 19.99 20.14 19.34 20.45 19.61
    20.16 19.59 19.65 19.86 20.69 20.25 19.78 19.90 19.58 19.99 19.79 20.26 19.51 19.88 19.69 19.74
    20.26 20.05 20.21 20.43 20.42 19.50 20.20 19.36 19.98 20.70 19.93 19.87 20.06 20.01 20.01 19.72
    20.39 20.32 19.92 20.11 20.24 20.38 20.14 20.25 19.90 19.61 19.82 20.37 20.36 20.05 19.79 20.11
    20.60 20.49 19.75 19.98 19.47 19.59 20.07 20.01 20.35 20.46 20.30 20.48 19.80 19.59 20.18 20.97
    20.13 19.58 20.09 20.52 19.62 20.29 19.78 20.46 20.29 20.11 20.73 19.85 19.75 20.67 19.68 20.80
    19.99 19.62 20.00 20.05 20.07 19.93 20.39 19.16 19.80 19.90 20.66 19.28 19.88 19.58 19.76 20.23
    20.15 20.52 19.78 20.10 20.43 20.33 19.88 20.41 19.66 20.66 20.06 19.96 20.10 20.31 20.63 19.95
    19.87 20.21 19.68 19.38 20.30 19.86 20.41 19.63 18.95 20.10 20.06 20.58 20.19 20.11 20.21 19.87
    20.03 19.51 20.19 19.71 19.84 20.25 20.33 19.63 20.73 19.78 20.30 20.35 20.08 20.06 20.65 20.32
    20.16 19.34 19.73 20.42 20.07 19.65 19.77 19.89 20.25 20.14 20.36 19.70 20.36 19.82 19.89 20.63
    20.03 19.95 19.92 19.86 20.57 20.50 20.26 20.07 20.38 19.97 20.16 20.15 20.03 20.60 20.64 20.48
    19.30 20.67 20.26 19.84 19.99 20.41 20.43 20.31 20.05 20.01 20.30 19.97 19.67 19.77 19.95 20.12
    20.82 19.50 20.17 19.97 20.11 20.49 20.45 19.94 19.80 19.50 19.97 20.45 19.90 20.26 20.26 20.14
    20.39 19.96 19.70 19.57 20.34 19.87 19.89 20.30 19.71 20.64 20.24 19.81 19.77 20.39 19.57 19.77
    20.00 20.07 20.01 20.14 19.87 19.96 20.46 20.23 19.84 20.62 19.28 20.03 20.24 20.35 20.04 19.86
    20.21 19.93 20.17 18.96 20.14 19.71 20.34 20.27 20.26 19.85 20.16 19.88 20.08 19.95 19.68 20.72
    20.26 19.25 20.32 19.49 19.92 19.79 19.81 20.09 19.88 19.47 20.00 20.13 20.64 19.85 19.57 19.86
    20.24 19.68 19.74 20.20 20.00 20.08 19.77 19.70 19.88 19.94 19.88 20.16 20.20 20.20 20.17 19.68
    19.59 20.29 20.00 20.04 19.58 19.92 19.77 19.69 19.77 19.46 20.03 20.42 19.74 20.03 19.60 20.24
    20.68 19.55 19.92 20.52 20.13 20.04 19.26 19.95 20.33 20.52 20.23 19.79 19.75 19.34 19.61 20.41
    19.96 19.51 20.48 19.39 20.46 19.88 20.12 20.25 20.10 20.46 20.01 19.88 19.76 19.47 19.75 20.36
    20.30 20.51 20.99 20.26 20.18 19.52 19.91 20.80 20.19 19.95 20.11 19.31 19.70 19.52 19.22 20.28
    20.35 19.94 20.13 19.63 20.16 20.28 20.56 20.57 20.18 19.95 19.70 19.78 20.22 20.21 20.01 20.60
    20.24 20.01 19.93 20.03 19.65 19.64 20.13 19.79 19.90 20.44 19.93 20.48 20.00 20.55 20.17 19.36
    20.45
    """
  under_a_step("25.00", moistures)
}

// The deep probe is as noisy, and gains 6 points. The quiet one above it gains 1.5.
pub fn flickering_and_wetted() -> Text {
  moistures = """
    20.01 20.16 19.84 20.12 20.32 20.14 20.54 19.70 20.02 19.76 19.73 19.94 20.08 20.14 20.17 20.77
    20.30 19.45 20.07 19.79 19.82 20.45 19.92 19.33 20.11 19.90 19.60 19.68 19.78 19.99 19.85 20.02
    20.63 19.72 19.72 19.91 20.38 19.76 20.49 19.55 19.64 19.98 19.70 19.79 20.16 20.25 20.04 19.91
    20.46 20.14 19.92 20.42 19.69 20.06 20.23 20.00 19.80 20.12 19.81 19.79 19.65 20.45 19.81 20.40
    20.13 19.91 20.23 20.09 20.05 19.53 20.02 20.31 20.17 20.34 20.51 20.14 20.68 19.48 19.92 19.13
    20.28 20.03 20.58 19.87 19.30 20.44 19.54 19.56 19.94 20.22 19.82 20.06 19.35 20.60 19.98 20.04
    20.20 20.06 20.07 19.68 19.96 20.15 20.36 19.96 20.03 20.12 20.20 20.07 19.91 19.82 20.39 20.10
    20.01 21.20 20.30 20.29 20.05 19.65 20.39 19.97 20.02 20.35 20.35 20.08 20.01 20.72 20.20 19.65
    20.26 20.05 20.01 20.23 20.08 20.69 20.07 20.09 20.40 19.81 20.35 19.98 20.41 19.71 20.14 19.45
    19.85 20.01 20.17 20.68 20.63 19.54 19.74 20.43 20.15 19.53 20.17 19.61 19.70 19.57 19.91 20.77
    20.13 19.96 20.87 19.84 19.95 19.91 20.14 19.89 20.50 19.90 20.19 20.08 19.70 19.66 19.98 19.21
    20.01 20.03 20.05 19.97 20.12 19.88 20.22 19.44 26.31 25.70 26.17 25.84 25.85 25.73 26.46 25.63
    25.59 26.07 26.09 26.01 25.67 25.78 26.31 25.65 26.21 26.25 26.05 25.58 26.66 26.04 26.07 25.87
    25.68 25.91 26.07 25.71 26.04 26.40 26.15 25.97 26.36 26.32 26.31 25.73 25.38 26.27 26.02 25.87
    26.17 25.85 25.79 26.62 25.46 26.29 26.35 26.61 26.09 26.18 25.69 26.01 25.28 25.81 25.99 25.96
    25.84 26.40 25.46 26.05 25.86 26.01 26.02 26.67 25.63 26.46 26.48 25.96 25.79 25.58 25.71 26.70
    25.26 26.16 25.76 26.65 26.11 25.54 25.82 26.07 26.04 25.68 25.90 25.84 26.17 26.10 26.08 25.80
    26.27 25.81 25.72 25.85 25.89 25.89 25.34 26.46 26.21 26.45 25.87 26.26 26.07 26.01 26.62 25.80
    26.20 25.41 26.19 25.94 25.65 25.80 25.27 25.64 26.06 25.10 26.37 26.33 25.74 25.49 25.52 25.56
    25.74 26.75 25.61 26.26 26.43 25.68 25.91 26.23 25.78 26.43 26.74 25.98 25.72 26.20 26.12 25.74
    25.95 26.03 26.17 26.39 25.83 25.55 25.44 26.64 25.86 25.86 26.85 26.38 26.77 25.94 25.76 25.82
    26.22 26.14 26.14 26.78 26.47 25.63 26.15 26.20 25.75 26.80 26.32 26.52 25.82 25.61 26.26 25.93
    25.80 25.97 26.07 26.05 25.93 26.16 27.00 26.40 25.82 26.70 25.83 25.47 25.52 25.30 26.40 25.62
    25.51 25.81 25.93 25.57 25.80 26.00 26.22 25.67 26.19 26.09 26.19 25.81 25.60 26.33 26.20 25.77
    25.73 26.24 26.69 26.12 26.87 26.10 26.12 26.16 26.37 25.48 26.05 26.43 25.46 26.08 26.26 26.59
    26.54 25.99 26.71 25.62 25.51 26.46 26.23 25.60 26.37 26.30 26.25 25.85 25.56 25.41 25.92 25.94
    25.82 25.80 26.32 25.61 25.74 26.69 25.78 25.78 26.37 25.37 26.56 25.56 25.71 25.55 25.67 25.74
    26.32 25.97 26.47 26.27 25.57 26.01 25.79 25.85 26.04 26.13 26.15 25.26 25.94 25.84 26.64 25.91
    25.99 26.00 26.27 25.60 25.95 25.95 25.99 25.91 25.81 26.03 25.54 26.56 25.99 25.37 25.90 26.33
    25.93 25.94 25.20 26.49 26.02 25.31 25.84 26.50 26.13 25.48 25.80 26.08 26.71 26.08 26.25 25.89
    26.01
    """
  under_a_step("21.50", moistures)
}

// 0.2 points a day, from a logger that rounds to half points.
pub fn steady_in_halves() -> Text {
  moistures = """
    30.00 30.00 30.00 30.00 30.00 30.00 30.00 30.00 30.00 30.00 30.00 30.00 30.00 30.00 30.00 30.00
    30.00 30.00 30.00 30.00 29.50 30.00 30.00 30.00 30.00 30.00 30.00 29.50 30.00 30.00 30.00 29.50
    30.00 29.50 29.50 30.00 29.50 29.50 29.50 29.50 29.50 29.50 29.50 29.50 29.50 29.50 29.50 29.50
    29.50 29.50 29.50 29.50 29.50 29.50 29.50 29.50 29.50 29.50 29.50 29.50 29.50 29.50 29.50 29.50
    29.50 29.50 29.50 29.50 29.50 29.50 29.50 29.50 29.50 29.50 29.50 29.50 29.50 29.50 29.50 29.50
    29.50 29.50 29.50 29.50 29.50 29.50 29.00 29.00 29.50 29.00 29.00 29.00 29.50 29.00 29.00 29.00
    29.00 29.50 29.50 29.00 29.00 29.00 29.00 29.00 29.00 29.00 29.00 29.00 29.00 29.00 29.00 29.00
    29.00 29.00 29.00 29.00 29.00 29.00 29.00 29.00 29.00 29.00 29.00 29.00 29.00 29.00 29.00 29.00
    29.00 29.00 29.00 29.00 29.00 29.00 29.00 29.00 29.00 29.00 29.00 29.00 29.00 29.00 29.00 29.00
    29.00 29.00 28.50 29.00 29.00 29.00 28.50 29.00 28.50 28.50 28.50 28.50 28.50 28.50 28.50 29.00
    28.50 28.50 28.50 28.50 28.50 28.50 28.50 28.50 28.50 28.50 28.50 28.50 28.50 28.50 28.50 28.50
    28.50 28.50 28.50 28.50 28.50 28.50 28.50 28.50 28.50 28.50 28.50 28.50 28.50 28.50 28.50 28.50
    28.50 28.50 28.50 28.50 28.50 28.50 28.50 28.50 28.50 28.50 28.50 28.50 28.50 28.50 28.50 28.50
    28.50 28.00 28.00 28.50 28.00 28.00 28.50 28.00 28.00 28.00 28.00 28.00 28.00 28.00 28.50 28.00
    28.00 28.00 28.00 28.00 28.00 28.00 28.00 28.00 28.00 28.00 28.00 28.00 28.00 28.00 28.00 28.00
    28.00 28.00 28.00 28.00 28.00 28.00 28.00 28.00 28.00 28.00 28.00 28.00 28.00 28.00 28.00 28.00
    28.00 28.00 28.00 28.00 28.00 28.00 28.00 28.00 28.00 28.00 27.50 28.00 28.00 28.00 28.00 28.00
    27.50 28.00 27.50 28.00 28.00 27.50 27.50 27.50 27.50 27.50 27.50 27.50 27.50 27.50 27.50 27.50
    27.50 27.50 27.50 27.50 27.50 27.50 27.50 27.50 27.50 27.50 27.50 27.50 27.50 27.50 27.50 27.50
    27.50 27.50 27.50 27.50 27.50 27.50 27.50 27.50 27.50 27.50 27.50 27.50 27.50 27.50 27.50 27.50
    27.50 27.50 27.50 27.50 27.00 27.50 27.50 27.50 27.00 27.00 27.00 27.00 27.00 27.00 27.00 27.00
    27.00 27.00 27.00 27.00 27.50 27.00 27.50 27.00 27.00 27.00 27.00 27.00 27.00 27.00 27.00 27.00
    27.00 27.00 27.00 27.00 27.00 27.00 27.00 27.00 27.00 27.00 27.00 27.00 27.00 27.00 27.00 27.00
    27.00 27.00 27.00 27.00 27.00 27.00 27.00 27.00 27.00 27.00 27.00 27.00 27.00 27.00 26.50 27.00
    26.50 26.50 27.00 27.00 27.00 26.50 27.00 27.00 27.00 26.50 26.50 27.00 26.50 26.50 26.50 26.50
    26.50 26.50 26.50 26.50 26.50 26.50 26.50 26.50 26.50 26.50 26.50 26.50 26.50 26.50 26.50 26.50
    26.50 26.50 26.50 26.50 26.50 26.50 26.50 26.50 26.50 26.50 26.50 26.50 26.50 26.50 26.50 26.50
    26.50 26.50 26.50 26.50 26.50 26.50 26.50 26.50 26.50 26.50 26.50 26.50 26.50 26.00 26.50 26.00
    26.50 26.00 26.00 26.50 26.50 26.00 26.00 26.00 26.50 26.50 26.00 26.00 26.00 26.00 26.50 26.00
    26.00 26.00 26.00 26.00 26.00 26.00 26.00 26.00 26.00 26.00 26.00 26.00 26.00 26.00 26.00 26.00
    26.00 26.00 26.00 26.00 26.00 26.00 26.00 26.00 26.00 26.00 26.00 26.00 26.00 26.00 26.00 26.00
    26.00 26.00 26.00 26.00 26.00 26.00 25.50 26.00
    """
  file(0, 1h, moistures)
}
