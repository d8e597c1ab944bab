time,10cm,30cm,50cm,70cm,100cm
2026-07-01 00:00,24.79,26.32,27.94,29.93,32.01
2026-07-01 00:20,24.81,26.42,27.89,29.86,31.96
2026-07-01 00:40,24.77,26.35,27.93,29.93,31.96
2026-07-01 01:00,24.76,26.32,27.93,29.90,31.97
2026-07-01 01:20,24.77,26.40,27.94,29.92,32.03
2026-07-01 01:40,24.79,26.41,27.93,29.86,32.03
2026-07-01 02:00,24.68,26.41,28.02,29.93,31.98
2026-07-01 02:20,24.71,26.34,27.97,29.93,31.95
2026-07-01 02:40,24.72,26.40,28.04,29.84,32.05
2026-07-01 03:00,24.80,26.37,27.96,29.92,32.04
2026-07-01 03:20,24.76,26.32,27.90,29.89,32.01
2026-07-01 03:40,24.72,26.34,27.98,29.88,32.00
2026-07-01 04:00,24.69,26.42,27.99,29.94,32.02
2026-07-01 04:20,24.76,26.35,27.88,29.90,31.94
2026-07-01 04:40,24.76,26.33,27.93,29.91,32.01
2026-07-01 05:00,24.77,26.39,27.92,29.90,32.01
2026-07-01 05:20,24.75,26.36,27.95,29.91,31.94
2026-07-01 05:40,24.85,26.36,27.96,29.87,32.01
2026-07-01 06:00,24.79,26.32,27.90,29.88,32.07
2026-07-01 06:20,24.72,26.29,27.89,29.91,31.97
2026-07-01 06:40,24.78,26.38,27.92,29.79,31.99
2026-07-01 07:00,24.72,26.38,28.03,29.86,32.03
2026-07-01 07:20,24.71,26.25,27.96,29.88,32.04
2026-07-01 07:40,24.73,26.29,27.98,29.93,32.03
2026-07-01 08:00,24.65,26.37,27.81,29.85,31.98
2026-07-01 08:20,24.65,26.32,27.89,29.91,31.99
2026-07-01 08:40,24.66,26.35,27.86,29.81,32.07
2026-07-01 09:00,24.57,26.22,27.96,29.88,32.00
2026-07-01 09:20,24.59,26.26,27.83,29.84,32.05
2026-07-01 09:40,24.49,26.16,27.88,29.86,32.03
2026-07-01 10:00,24.56,26.16,27.79,29.78,31.99
2026-07-01 10:20,24.56,26.18,27.76,29.82,32.03
2026-07-01 10:40,24.42,26.10,27.77,29.87,31.95
2026-07-01 11:00,24.43,26.08,27.69,29.78,32.02
2026-07-01 11:20,24.34,26.02,27.82,29.77,32.05
2026-07-01 11:40,24.29,26.03,27.77,29.84,31.91
2026-07-01 12:00,24.30,25.91,27.68,29.82,31.84
2026-07-01 12:20,24.28,26.00,27.70,29.76,31.98
2026-07-01 12:40,24.21,25.97,27.68,29.72,32.02
2026-07-01 13:00,24.22,25.86,27.63,29.81,32.03
2026-07-01 13:20,24.11,25.92,27.57,29.78,31.98
2026-07-01 13:40,24.13,25.89,27.59,29.77,32.00
2026-07-01 14:00,24.03,25.75,27.55,29.73,31.92
2026-07-01 14:20,23.98,25.79,27.49,29.68,31.97
2026-07-01 14:40,23.99,25.76,27.53,29.71,32.03
2026-07-01 15:00,23.93,25.73,27.50,29.74,32.05
2026-07-01 15:20,23.79,25.63,27.43,29.75,32.01
2026-07-01 15:40,23.83,25.69,27.44,29.70,32.04
2026-07-01 16:00,23.81,25.55,27.41,29.73,32.08
2026-07-01 16:20,23.86,25.65,27.36,29.67,31.97
2026-07-01 16:40,23.74,25.57,27.40,29.68,31.98
2026-07-01 17:00,23.65,25.59,27.39,29.69,31.96
2026-07-01 17:20,23.63,25.52,27.38,29.66,32.00
2026-07-01 17:40,23.65,25.50,27.38,29.63,32.03
2026-07-01 18:00,23.63,25.49,27.36,29.66,32.00
2026-07-01 18:20,23.66,25.52,27.42,29.70,31.99
2026-07-01 18:40,23.66,25.48,27.30,29.74,32.03
2026-07-01 19:00,23.62,25.53,27.34,29.68,32.00
2026-07-01 19:20,23.63,25.57,27.39,29.60,32.02
2026-07-01 19:40,23.64,25.48,27.32,29.63,32.07
2026-07-01 20:00,23.67,25.50,27.42,29.74,32.01
2026-07-01 20:20,23.60,25.47,27.33,29.66,31.98
2026-07-01 20:40,23.64,25.38,27.29,29.65,32.05
2026-07-01 21:00,23.67,25.48,27.38,29.65,31.99
2026-07-01 21:20,23.63,25.49,27.32,29.61,32.06
2026-07-01 21:40,23.67,25.53,27.36,29.67,31.96
2026-07-01 22:00,23.61,25.42,27.27,29.60,32.00
2026-07-01 22:20,23.58,25.48,27.35,29.64,31.95
2026-07-01 22:40,23.64,25.45,27.25,29.61,31.92
2026-07-01 23:00,23.62,25.47,27.27,29.64,31.98
2026-07-01 23:20,23.63,25.44,27.35,29.62,32.02
2026-07-01 23:40,23.63,25.43,27.32,29.61,32.05
2026-07-02 00:00,23.65,25.43,27.38,29.60,31.95
2026-07-02 00:20,23.65,25.42,27.33,29.66,31.99
2026-07-02 00:40,23.62,25.41,27.39,29.65,31.95
2026-07-02 01:00,23.61,25.46,27.33,29.59,32.08
2026-07-02 01:20,23.61,25.50,27.22,29.66,32.03
2026-07-02 01:40,23.66,25.53,27.29,29.63,32.00
2026-07-02 02:00,23.63,25.45,27.37,29.63,31.98
2026-07-02 02:20,23.72,25.50,27.29,29.69,31.96
2026-07-02 02:40,23.64,25.39,27.34,29.64,32.10
2026-07-02 03:00,23.63,25.43,27.33,29.66,32.00
2026-07-02 03:20,23.63,25.50,27.30,29.68,32.00
2026-07-02 03:40,23.56,25.47,27.33,29.65,32.02
2026-07-02 04:00,23.66,25.45,27.32,29.61,31.90
2026-07-02 04:20,25.34,25.46,27.22,29.65,31.95
2026-07-02 04:40,27.19,25.49,27.34,29.65,32.03
2026-07-02 05:00,28.93,25.47,27.30,29.68,32.09
2026-07-02 05:20,30.43,25.49,27.30,29.68,32.04
2026-07-02 05:40,31.85,25.42,27.30,29.71,32.03
2026-07-02 06:00,32.76,25.39,27.28,29.68,31.98
2026-07-02 06:20,33.38,25.45,27.26,29.63,32.03
2026-07-02 06:40,33.81,25.49,27.35,29.65,31.92
2026-07-02 07:00,33.91,25.50,27.31,29.58,31.99
2026-07-02 07:20,34.05,25.59,27.27,29.62,32.01
2026-07-02 07:40,34.16,26.18,27.24,29.60,31.99
2026-07-02 08:00,34.09,26.96,27.26,29.68,32.05
2026-07-02 08:20,34.14,28.20,27.23,29.57,32.01
2026-07-02 08:40,34.12,29.62,27.25,29.62,31.98
2026-07-02 09:00,34.11,30.99,27.21,29.67,32.00
2026-07-02 09:20,34.15,32.26,27.23,29.60,31.97
2026-07-02 09:40,34.06,33.22,27.26,29.63,31.96
2026-07-02 10:00,34.09,34.02,27.20,29.67,32.01
2026-07-02 10:20,34.11,34.34,27.14,29.58,31.99
2026-07-02 10:40,34.10,34.72,27.18,29.61,31.99
2026-07-02 11:00,34.10,34.84,27.31,29.50,31.98
2026-07-02 11:20,34.12,34.86,27.80,29.51,32.03
2026-07-02 11:40,34.10,34.98,28.48,29.57,32.02
2026-07-02 12:00,34.03,34.92,29.43,29.52,31.97
2026-07-02 12:20,32.31,34.97,30.64,29.54,31.94
2026-07-02 12:40,31.33,34.93,32.02,29.56,32.05
2026-07-02 13:00,30.65,34.54,33.19,29.50,32.02
2026-07-02 13:20,30.13,34.14,34.07,29.53,31.97
2026-07-02 13:40,29.73,33.73,34.79,29.51,32.03
2026-07-02 14:00,29.49,33.21,35.00,29.50,31.98
2026-07-02 14:20,29.22,32.71,35.02,29.55,32.04
2026-07-02 14:40,29.08,32.32,34.83,29.74,32.05
2026-07-02 15:00,28.81,32.01,34.72,30.26,32.04
2026-07-02 15:20,28.69,31.84,34.38,30.82,32.04
2026-07-02 15:40,28.55,31.57,34.16,31.58,31.96
2026-07-02 16:00,28.49,31.27,33.86,32.29,31.99
2026-07-02 16:20,28.33,31.03,33.70,32.95,32.01
2026-07-02 16:40,28.29,30.91,33.50,33.44,32.02
2026-07-02 17:00,28.20,30.81,33.26,33.94,32.00
2026-07-02 17:20,28.06,30.59,33.06,34.14,31.96
2026-07-02 17:40,28.09,30.51,32.80,34.25,32.02
2026-07-02 18:00,28.06,30.34,32.72,34.21,31.99
2026-07-02 18:20,27.98,30.24,32.53,34.31,31.97
2026-07-02 18:40,27.95,30.16,32.33,34.19,31.91
2026-07-02 19:00,27.98,30.05,32.19,34.11,32.06
2026-07-02 19:20,27.83,30.03,32.13,34.02,32.06
2026-07-02 19:40,27.83,29.91,31.98,33.87,32.16
2026-07-02 20:00,27.79,29.88,31.91,33.73,32.35
2026-07-02 20:20,27.78,29.80,31.84,33.75,32.44
2026-07-02 20:40,27.80,29.77,31.72,33.66,32.71
2026-07-02 21:00,27.82,29.67,31.64,33.48,32.80
2026-07-02 21:20,27.76,29.71,31.57,33.45,33.21
2026-07-02 21:40,27.78,29.58,31.52,33.32,33.36
2026-07-02 22:00,27.65,29.60,31.40,33.19,33.72
2026-07-02 22:20,27.76,29.54,31.31,33.14,33.88
2026-07-02 22:40,27.71,29.42,31.25,33.12,34.09
2026-07-02 23:00,27.77,29.46,31.22,32.97,34.32
2026-07-02 23:20,27.67,29.49,31.20,32.94,34.40
2026-07-02 23:40,27.63,29.40,31.24,32.88,34.48
2026-07-03 00:00,27.68,29.30,31.10,32.79,34.58
2026-07-03 00:20,27.70,29.31,31.07,32.70,34.63
2026-07-03 00:40,27.72,29.28,31.04,32.59,34.66
2026-07-03 01:00,27.66,29.30,30.93,32.53,34.70
2026-07-03 01:20,27.67,29.17,30.92,32.50,34.63
2026-07-03 01:40,27.69,29.16,30.89,32.55,34.71
2026-07-03 02:00,27.63,29.19,30.83,32.38,34.71
2026-07-03 02:20,27.61,29.08,30.76,32.38,34.65
2026-07-03 02:40,27.55,29.19,30.74,32.32,34.56
2026-07-03 03:00,27.64,29.07,30.68,32.30,34.54
2026-07-03 03:20,27.70,29.03,30.68,32.26,34.55
2026-07-03 03:40,27.53,29.09,30.62,32.16,34.49
2026-07-03 04:00,27.61,29.10,30.60,32.22,34.39
2026-07-03 04:20,27.64,28.99,30.58,32.11,34.37
2026-07-03 04:40,27.54,28.94,30.51,32.08,34.35
2026-07-03 05:00,27.63,29.01,30.52,32.04,34.24
2026-07-03 05:20,27.64,28.99,30.46,32.03,34.24
2026-07-03 05:40,27.61,28.98,30.46,32.07,34.25
2026-07-03 06:00,27.59,28.98,30.42,31.96,34.17
2026-07-03 06:20,27.57,28.97,30.36,31.93,34.20
2026-07-03 06:40,27.57,28.93,30.35,31.92,34.13
2026-07-03 07:00,27.60,28.91,30.36,31.86,34.07
2026-07-03 07:20,27.58,28.84,30.38,31.85,33.96
2026-07-03 07:40,27.49,28.89,30.26,31.81,34.00
2026-07-03 08:00,27.47,28.85,30.35,31.77,33.92
2026-07-03 08:20,27.50,28.83,30.19,31.71,33.91
2026-07-03 08:40,27.51,28.83,30.23,31.72,33.89
2026-07-03 09:00,27.38,28.72,30.26,31.69,33.84
2026-07-03 09:20,27.38,28.72,30.16,31.58,33.82
2026-07-03 09:40,27.46,28.73,30.11,31.56,33.77
2026-07-03 10:00,27.31,28.68,30.04,31.52,33.75
2026-07-03 10:20,27.31,28.65,30.04,31.61,33.77
2026-07-03 10:40,27.23,28.53,29.97,31.49,33.78
2026-07-03 11:00,27.22,28.60,29.99,31.53,33.55
2026-07-03 11:20,27.18,28.46,29.93,31.38,33.68
2026-07-03 11:40,27.22,28.49,29.86,31.34,33.60
2026-07-03 12:00,27.16,28.49,29.89,31.36,33.63
2026-07-03 12:20,27.03,28.44,29.89,31.30,33.49
2026-07-03 12:40,27.05,28.41,29.78,31.31,33.43
2026-07-03 13:00,26.98,28.36,29.77,31.22,33.44
2026-07-03 13:20,26.88,28.33,29.78,31.22,33.46
2026-07-03 13:40,26.90,28.24,29.61,31.19,33.45
2026-07-03 14:00,26.93,28.25,29.63,31.15,33.43
2026-07-03 14:20,26.86,28.21,29.62,31.06,33.40
2026-07-03 14:40,26.87,28.14,29.61,31.12,33.31
2026-07-03 15:00,26.69,28.17,29.61,31.09,33.31
2026-07-03 15:20,26.76,28.09,29.53,30.96,33.27
2026-07-03 15:40,26.67,28.20,29.48,31.04,33.27
2026-07-03 16:00,26.62,28.11,29.43,31.09,33.21
2026-07-03 16:20,26.60,28.10,29.54,31.05,33.15
2026-07-03 16:40,26.57,28.04,29.48,31.00,33.24
2026-07-03 17:00,26.58,27.94,29.53,30.97,33.16
2026-07-03 17:20,26.54,27.98,29.49,30.93,33.10
2026-07-03 17:40,26.49,27.99,29.44,30.92,33.03
2026-07-03 18:00,26.46,28.00,29.41,30.87,33.11
2026-07-03 18:20,26.44,28.03,29.45,30.83,33.05
2026-07-03 18:40,26.49,27.88,29.44,30.81,32.96
2026-07-03 19:00,26.46,28.01,29.36,30.85,33.04
2026-07-03 19:20,26.49,28.00,29.38,30.88,32.97
2026-07-03 19:40,26.44,27.94,29.34,30.84,32.96
2026-07-03 20:00,26.48,27.92,29.35,30.83,32.92
2026-07-03 20:20,26.45,27.97,29.46,30.82,32.98
2026-07-03 20:40,26.45,27.90,29.37,30.79,32.87
2026-07-03 21:00,26.41,27.89,29.44,30.78,32.90
2026-07-03 21:20,26.40,27.90,29.47,30.74,32.88
2026-07-03 21:40,26.46,27.89,29.31,30.69,32.82
2026-07-03 22:00,26.43,27.90,29.44,30.68,32.81
2026-07-03 22:20,26.42,27.98,29.39,30.66,32.80
2026-07-03 22:40,26.51,27.99,29.44,30.72,32.77
2026-07-03 23:00,26.47,27.99,29.37,30.73,32.76
2026-07-03 23:20,26.50,27.85,29.42,30.61,32.78
2026-07-03 23:40,26.46,27.99,29.36,30.74,32.72
2026-07-04 00:00,26.48,27.96,29.37,30.73,32.76
2026-07-04 00:20,26.46,27.92,29.39,30.67,32.70
2026-07-04 00:40,26.45,27.97,29.44,30.67,32.72
2026-07-04 01:00,26.48,27.90,29.43,30.61,32.65
2026-07-04 01:20,26.52,27.97,29.44,30.69,32.71
2026-07-04 01:40,26.50,28.03,29.42,30.64,32.72
2026-07-04 02:00,26.46,27.89,29.40,30.62,32.57
2026-07-04 02:20,26.47,27.92,29.47,30.63,32.69
2026-07-04 02:40,26.44,27.95,29.37,30.66,32.55
2026-07-04 03:00,26.54,27.96,29.42,30.60,32.53
2026-07-04 03:20,26.51,27.95,29.43,30.62,32.58
2026-07-04 03:40,26.45,27.95,29.30,30.66,32.57
2026-07-04 04:00,26.46,28.02,29.41,30.65,32.52
2026-07-04 04:20,26.45,27.96,29.47,30.67,32.62
2026-07-04 04:40,26.47,27.96,29.41,30.63,32.56
2026-07-04 05:00,26.45,27.94,29.48,30.62,32.57
2026-07-04 05:20,26.43,27.97,29.48,30.63,32.44
2026-07-04 05:40,26.45,27.95,29.47,30.61,32.58
2026-07-04 06:00,26.49,27.92,29.40,30.57,32.51
2026-07-04 06:20,26.48,28.03,29.43,30.71,32.47
2026-07-04 06:40,26.47,27.96,29.40,30.62,32.51
2026-07-04 07:00,26.41,27.95,29.45,30.58,32.53
2026-07-04 07:20,26.41,27.96,29.44,30.59,32.44
2026-07-04 07:40,26.40,27.86,29.38,30.64,32.44
2026-07-04 08:00,26.40,27.89,29.39,30.59,32.41
2026-07-04 08:20,26.37,27.95,29.39,30.57,32.46
2026-07-04 08:40,26.44,27.81,29.33,30.54,32.43
2026-07-04 09:00,26.31,27.83,29.37,30.54,32.44
2026-07-04 09:20,26.34,27.81,29.32,30.49,32.41
2026-07-04 09:40,26.32,27.77,29.35,30.54,32.35
2026-07-04 10:00,26.23,27.79,29.27,30.49,32.43
2026-07-04 10:20,26.23,27.75,29.32,30.45,32.43
2026-07-04 10:40,26.14,27.63,29.31,30.44,32.40
2026-07-04 11:00,26.11,27.69,29.25,30.52,32.30
2026-07-04 11:20,26.08,27.72,29.24,30.50,32.34
2026-07-04 11:40,26.05,27.73,29.23,30.46,32.32
2026-07-04 12:00,26.05,27.62,29.17,30.42,32.39
2026-07-04 12:20,25.99,27.61,29.14,30.53,32.36
2026-07-04 12:40,25.93,27.52,29.12,30.51,32.37
2026-07-04 13:00,25.89,27.53,29.09,30.48,32.36
2026-07-04 13:20,25.89,27.49,29.12,30.46,32.31
2026-07-04 13:40,25.82,27.51,29.07,30.38,32.33
2026-07-04 14:00,25.77,27.48,29.04,30.40,32.30
2026-07-04 14:20,25.72,27.44,28.98,30.42,32.33
2026-07-04 14:40,25.77,27.36,28.90,30.43,32.33
2026-07-04 15:00,25.71,27.36,28.94,30.45,32.26
2026-07-04 15:20,25.72,27.31,28.87,30.40,32.32
2026-07-04 15:40,25.67,27.30,28.96,30.38,32.23
2026-07-04 16:00,25.58,27.32,28.95,30.31,32.28
2026-07-04 16:20,25.62,27.27,28.91,30.36,32.21
2026-07-04 16:40,25.46,27.25,28.95,30.30,32.27
2026-07-04 17:00,25.46,27.23,28.90,30.33,32.15
2026-07-04 17:20,25.49,27.12,28.89,30.29,32.23
2026-07-04 17:40,25.48,27.21,28.82,30.38,32.25
2026-07-04 18:00,25.42,27.19,28.80,30.35,32.17
2026-07-04 18:20,25.51,27.19,28.79,30.34,32.23
2026-07-04 18:40,25.50,27.12,28.81,30.34,32.19
2026-07-04 19:00,25.43,27.11,28.84,30.34,32.14
2026-07-04 19:20,25.38,27.16,28.82,30.32,32.28
2026-07-04 19:40,25.39,27.08,28.82,30.31,32.21
2026-07-04 20:00,25.43,27.07,28.85,30.28,32.24
2026-07-04 20:20,25.32,27.16,28.85,30.36,32.12
2026-07-04 20:40,25.45,27.12,28.82,30.27,32.17
2026-07-04 21:00,25.45,27.12,28.80,30.36,32.10
2026-07-04 21:20,25.43,27.10,28.82,30.43,32.17
2026-07-04 21:40,25.49,27.11,28.74,30.31,32.13
2026-07-04 22:00,25.39,27.11,28.86,30.38,32.13
2026-07-04 22:20,25.42,27.15,28.82,30.31,32.18
2026-07-04 22:40,25.41,27.07,28.76,30.33,32.18
2026-07-04 23:00,25.35,27.12,28.85,30.28,32.13
2026-07-04 23:20,25.40,27.16,28.84,30.35,32.21
2026-07-04 23:40,25.46,27.15,28.85,30.32,32.15
2026-07-05 00:00,25.38,27.13,28.82,30.29,32.18
2026-07-05 00:20,25.44,27.06,28.84,30.31,32.20
2026-07-05 00:40,25.43,27.10,28.76,30.29,32.18
2026-07-05 01:00,25.45,27.10,28.81,30.32,32.08
2026-07-05 01:20,25.45,27.13,28.78,30.32,32.10
2026-07-05 01:40,25.50,27.20,28.83,30.30,32.10
2026-07-05 02:00,25.41,27.17,28.79,30.25,32.09
2026-07-05 02:20,25.37,27.05,28.83,30.36,32.11
2026-07-05 02:40,25.32,27.14,28.79,30.27,32.08
2026-07-05 03:00,25.37,27.11,28.79,30.26,32.13
2026-07-05 03:20,25.41,27.11,28.89,30.27,32.04
2026-07-05 03:40,25.43,27.11,28.86,30.23,32.10
2026-07-05 04:00,25.35,27.10,28.79,30.36,32.09
2026-07-05 04:20,25.42,27.11,28.89,30.35,32.08
2026-07-05 04:40,25.40,27.16,28.77,30.32,32.06
2026-07-05 05:00,25.47,27.11,28.79,30.36,31.98
2026-07-05 05:20,25.33,27.10,28.82,30.35,32.13
2026-07-05 05:40,25.52,27.10,28.78,30.33,32.03
2026-07-05 06:00,25.38,27.13,28.71,30.39,32.10
2026-07-05 06:20,25.39,27.14,28.86,30.32,32.05
2026-07-05 06:40,25.35,27.06,28.83,30.32,32.06
2026-07-05 07:00,25.35,27.08,28.85,30.32,32.07
2026-07-05 07:20,25.33,27.11,28.79,30.33,32.01
2026-07-05 07:40,25.43,27.11,28.83,30.36,32.04
2026-07-05 08:00,25.33,27.10,28.80,30.26,32.02
2026-07-05 08:20,25.29,27.02,28.87,30.28,32.02
2026-07-05 08:40,25.28,27.00,28.74,30.34,32.05
2026-07-05 09:00,25.25,27.04,28.78,30.35,32.10
2026-07-05 09:20,25.29,26.98,28.72,30.24,32.05
2026-07-05 09:40,25.22,26.93,28.74,30.32,32.08
2026-07-05 10:00,25.18,26.89,28.65,30.27,32.00
2026-07-05 10:20,25.11,26.89,28.66,30.24,32.10
2026-07-05 10:40,25.02,26.96,28.60,30.30,32.04
2026-07-05 11:00,25.08,26.80,28.63,30.25,32.05
2026-07-05 11:20,25.01,26.80,28.62,30.20,32.03
2026-07-05 11:40,24.91,26.78,28.51,30.23,32.00
2026-07-05 12:00,24.90,26.77,28.53,30.18,32.09
2026-07-05 12:20,24.86,26.75,28.45,30.19,32.00
2026-07-05 12:40,24.82,26.66,28.53,30.21,32.05
2026-07-05 13:00,24.71,26.64,28.45,30.15,32.08
2026-07-05 13:20,24.68,26.63,28.48,30.21,31.95
2026-07-05 13:40,24.71,26.54,28.40,30.15,32.11
2026-07-05 14:00,24.64,26.56,28.39,30.11,32.07
2026-07-05 14:20,24.60,26.48,28.35,30.16,32.02
2026-07-05 14:40,24.56,26.48,28.38,30.10,32.01
2026-07-05 15:00,24.51,26.48,28.36,30.16,31.98
2026-07-05 15:20,24.48,26.46,28.30,30.16,32.04
2026-07-05 15:40,24.39,26.37,28.25,30.16,32.03
2026-07-05 16:00,24.49,26.36,28.22,30.12,32.04
2026-07-05 16:20,24.38,26.29,28.18,30.06,32.02
2026-07-05 16:40,24.33,26.37,28.20,30.07,32.12
2026-07-05 17:00,24.32,26.26,28.18,30.10,32.05
2026-07-05 17:20,24.28,26.25,28.22,30.11,32.04
2026-07-05 17:40,24.26,26.23,28.21,30.03,31.99
2026-07-05 18:00,24.34,26.27,28.24,30.05,31.97
2026-07-05 18:20,24.29,26.16,28.25,30.09,31.98
2026-07-05 18:40,24.19,26.25,28.23,30.04,32.04
2026-07-05 19:00,24.27,26.24,28.10,30.11,32.00
2026-07-05 19:20,24.24,26.20,28.08,30.13,32.09
2026-07-05 19:40,24.18,26.19,28.12,30.07,32.06
2026-07-05 20:00,24.22,26.18,28.11,30.09,32.00
2026-07-05 20:20,24.23,26.22,28.15,30.03,32.01
2026-07-05 20:40,24.20,26.18,28.12,30.03,32.01
2026-07-05 21:00,24.16,26.18,28.16,30.11,32.02
2026-07-05 21:20,24.27,26.22,28.14,30.07,32.00
2026-07-05 21:40,24.20,26.22,28.15,30.07,32.02
2026-07-05 22:00,24.19,26.17,28.16,30.10,31.98
2026-07-05 22:20,24.17,26.21,28.19,30.13,32.01
2026-07-05 22:40,24.25,26.16,28.23,30.13,32.05
2026-07-05 23:00,24.23,26.12,28.23,30.08,32.02
2026-07-05 23:20,24.23,26.18,28.11,30.06,32.09
2026-07-05 23:40,24.17,26.23,28.17,30.08,31.99
2026-07-06 00:00,24.21,26.25,28.06,30.08,32.03
2026-07-06 00:20,24.18,26.20,28.09,30.10,32.08
2026-07-06 00:40,24.26,26.13,28.17,30.12,31.91
2026-07-06 01:00,24.18,26.17,28.15,30.12,32.02
2026-07-06 01:20,24.22,26.22,28.16,30.05,32.02
2026-07-06 01:40,24.25,26.21,28.22,30.10,32.01
2026-07-06 02:00,24.20,26.22,28.14,30.12,31.98
2026-07-06 02:20,24.20,26.23,28.08,30.11,31.96
2026-07-06 02:40,24.11,26.21,28.14,30.06,32.07
2026-07-06 03:00,24.24,26.24,28.18,30.13,32.06
2026-07-06 03:20,24.20,26.20,28.11,30.09,32.09
2026-07-06 03:40,24.27,26.15,28.16,30.05,31.96
2026-07-06 04:00,24.21,26.20,28.07,30.07,32.03
2026-07-06 04:20,24.08,26.13,28.16,29.99,32.08
2026-07-06 04:40,24.18,26.21,28.20,30.06,32.03
2026-07-06 05:00,24.30,26.23,28.17,30.08,32.05
2026-07-06 05:20,24.24,26.28,28.15,30.05,32.07
2026-07-06 05:40,24.24,26.17,28.09,30.09,32.01
2026-07-06 06:00,24.12,26.17,28.10,30.08,31.96
2026-07-06 06:20,24.19,26.21,28.14,30.06,32.06
2026-07-06 06:40,24.19,26.20,28.21,30.14,32.04
2026-07-06 07:00,24.17,26.23,28.09,30.08,32.03
2026-07-06 07:20,24.22,26.19,28.17,30.09,31.97
2026-07-06 07:40,24.15,26.09,28.14,30.11,32.08
2026-07-06 08:00,24.11,26.14,28.09,30.09,31.92
2026-07-06 08:20,24.10,26.15,28.14,30.06,31.99
2026-07-06 08:40,24.09,26.09,28.07,30.05,32.01
2026-07-06 09:00,24.11,26.08,28.10,30.07,32.03
2026-07-06 09:20,24.06,26.12,28.00,30.00,32.00
2026-07-06 09:40,24.04,26.05,28.03,30.01,32.02
2026-07-06 10:00,23.95,26.07,27.99,29.97,31.99
2026-07-06 10:20,23.92,25.94,27.97,30.02,31.97
2026-07-06 10:40,23.89,26.02,27.98,30.07,32.03
2026-07-06 11:00,23.86,25.93,27.87,30.03,32.01
2026-07-06 11:20,23.84,25.91,27.94,30.05,32.00
2026-07-06 11:40,23.75,25.88,27.90,29.98,32.09
2026-07-06 12:00,23.75,25.77,27.89,29.92,32.02
2026-07-06 12:20,23.71,25.76,27.85,29.94,32.00
2026-07-06 12:40,23.59,25.76,27.84,29.95,31.99
2026-07-06 13:00,23.61,25.68,27.82,29.93,32.05
2026-07-06 13:20,23.55,25.63,27.79,29.97,32.08
2026-07-06 13:40,23.49,25.63,27.75,29.91,31.97
2026-07-06 14:00,23.37,25.66,27.72,29.89,31.97
2026-07-06 14:20,23.49,25.63,27.65,29.82,32.03
2026-07-06 14:40,23.42,25.63,27.62,29.90,31.92
2026-07-06 15:00,23.29,25.53,27.70,29.90,32.05
2026-07-06 15:20,23.36,25.53,27.60,29.97,32.01
2026-07-06 15:40,23.27,25.49,27.64,29.89,32.03
2026-07-06 16:00,23.24,25.49,27.55,29.91,32.05
2026-07-06 16:20,23.22,25.42,27.58,29.86,32.04
2026-07-06 16:40,23.18,25.39,27.51,29.90,32.02
2026-07-06 17:00,23.19,25.44,27.54,29.79,32.01
2026-07-06 17:20,23.12,25.33,27.54,29.85,32.02
2026-07-06 17:40,23.08,25.34,27.52,29.90,31.98
2026-07-06 18:00,23.10,25.39,27.50,29.92,32.00
2026-07-06 18:20,23.03,25.28,27.49,29.84,32.03
2026-07-06 18:40,23.01,25.36,27.48,29.81,31.98
2026-07-06 19:00,23.07,25.33,27.49,29.90,32.04
2026-07-06 19:20,23.02,25.25,27.48,29.86,31.97
2026-07-06 19:40,23.04,25.22,27.49,29.83,32.01
2026-07-06 20:00,23.02,25.26,27.45,29.91,31.94
2026-07-06 20:20,23.09,25.28,27.45,29.78,32.05
2026-07-06 20:40,23.06,25.30,27.48,29.85,31.96
2026-07-06 21:00,23.11,25.28,27.56,29.77,32.00
2026-07-06 21:20,23.04,25.32,27.52,29.77,31.98
2026-07-06 21:40,22.96,25.30,27.47,29.79,32.03
2026-07-06 22:00,23.07,25.23,27.52,29.89,31.99
2026-07-06 22:20,22.96,25.29,27.43,29.83,32.06
2026-07-06 22:40,23.03,25.26,27.43,29.85,31.99
2026-07-06 23:00,23.03,25.21,27.44,29.85,32.02
2026-07-06 23:20,22.99,25.28,27.45,29.84,31.94
2026-07-06 23:40,23.00,25.24,27.56,29.84,31.98
2026-07-07 00:00,23.05,25.35,27.49,29.83,32.03
2026-07-07 00:20,23.03,25.25,27.56,29.83,31.96
2026-07-07 00:40,23.01,25.28,27.45,29.82,31.96
2026-07-07 01:00,23.03,25.27,27.46,29.84,32.06
2026-07-07 01:20,23.05,25.24,27.49,29.89,31.94
2026-07-07 01:40,23.05,25.26,27.39,29.75,31.96
2026-07-07 02:00,23.09,25.22,27.43,29.85,31.95
2026-07-07 02:20,23.02,25.27,27.48,29.91,32.05
2026-07-07 02:40,23.06,25.29,27.51,29.82,32.02
2026-07-07 03:00,23.00,25.27,27.58,29.77,31.96
2026-07-07 03:20,23.07,25.25,27.50,29.75,31.98
2026-07-07 03:40,23.08,25.22,27.42,29.88,32.03
2026-07-07 04:00,23.07,25.30,27.50,29.80,32.01
2026-07-07 04:20,22.98,25.26,27.45,29.83,31.99
2026-07-07 04:40,23.00,25.28,27.49,29.83,32.03
2026-07-07 05:00,23.01,25.29,27.47,29.79,31.99
2026-07-07 05:20,22.99,25.27,27.47,29.92,32.02
2026-07-07 05:40,23.06,25.28,27.48,29.78,31.98
2026-07-07 06:00,23.07,25.25,27.58,29.79,32.05
2026-07-07 06:20,23.03,25.24,27.54,29.77,31.98
2026-07-07 06:40,23.06,25.33,27.58,29.83,31.94
2026-07-07 07:00,23.01,25.29,27.46,29.77,31.99
2026-07-07 07:20,22.99,25.27,27.38,29.77,32.00
2026-07-07 07:40,23.06,25.23,27.41,29.85,32.03
2026-07-07 08:00,23.02,25.18,27.45,29.83,32.04
2026-07-07 08:20,22.90,25.28,27.41,29.86,32.04
2026-07-07 08:40,22.93,25.28,27.41,29.79,32.03
2026-07-07 09:00,22.97,25.13,27.32,29.78,32.05
2026-07-07 09:20,22.90,25.20,27.29,29.80,31.98
2026-07-07 09:40,22.83,25.15,27.35,29.80,31.98
2026-07-07 10:00,22.81,25.12,27.42,29.77,32.02
2026-07-07 10:20,22.79,25.11,27.32,29.76,32.11
2026-07-07 10:40,22.78,25.09,27.37,29.71,32.02
2026-07-07 11:00,22.76,25.07,27.30,29.68,32.01
2026-07-07 11:20,22.76,25.02,27.28,29.76,31.94
2026-07-07 11:40,22.66,24.97,27.35,29.75,32.02
2026-07-07 12:00,22.67,24.94,27.20,29.72,32.04
2026-07-07 12:20,22.51,24.93,27.33,29.71,32.06
2026-07-07 12:40,22.56,24.93,27.30,29.71,31.94
2026-07-07 13:00,22.47,24.82,27.19,29.71,31.97
2026-07-07 13:20,22.51,24.86,27.15,29.59,32.01
2026-07-07 13:40,22.41,24.89,27.16,29.74,31.96
2026-07-07 14:00,22.38,24.78,27.15,29.64,32.00
2026-07-07 14:20,22.39,24.72,27.04,29.68,32.01
2026-07-07 14:40,22.34,24.67,27.05,29.69,32.05
2026-07-07 15:00,22.30,24.63,27.04,29.62,31.99
2026-07-07 15:20,22.19,24.62,27.06,29.69,32.02
2026-07-07 15:40,22.18,24.61,27.03,29.63,31.97
2026-07-07 16:00,22.20,24.56,26.95,29.63,31.96
2026-07-07 16:20,22.19,24.62,27.00,29.52,32.05
2026-07-07 16:40,22.10,24.55,26.95,29.64,31.98
2026-07-07 17:00,22.09,24.51,26.93,29.58,31.99
2026-07-07 17:20,22.08,24.58,27.05,29.60,32.00
2026-07-07 17:40,22.08,24.51,26.90,29.61,31.92
2026-07-07 18:00,22.08,24.46,26.86,29.59,32.06
2026-07-07 18:20,22.03,24.43,26.89,29.56,31.93
2026-07-07 18:40,21.96,24.42,26.82,29.57,31.99
2026-07-07 19:00,22.03,24.44,26.85,29.60,32.00
2026-07-07 19:20,22.06,24.49,26.90,29.57,31.99
2026-07-07 19:40,22.01,24.54,26.89,29.60,32.01
2026-07-07 20:00,22.08,24.48,26.91,29.62,32.02
2026-07-07 20:20,22.09,24.41,26.97,29.56,31.96
2026-07-07 20:40,22.01,24.42,26.90,29.65,32.00
2026-07-07 21:00,21.99,24.49,26.93,29.54,31.98
2026-07-07 21:20,22.03,24.38,26.80,29.61,32.00
2026-07-07 21:40,21.95,24.45,26.92,29.54,32.01
2026-07-07 22:00,22.00,24.51,26.82,29.51,32.02
2026-07-07 22:20,22.03,24.41,26.86,29.57,32.03
2026-07-07 22:40,21.95,24.47,26.88,29.55,31.97
2026-07-07 23:00,22.06,24.55,26.92,29.65,32.03
2026-07-07 23:20,21.99,24.42,26.91,29.56,31.93
2026-07-07 23:40,22.06,24.52,26.87,29.58,31.97
2026-07-08 00:00,22.01,24.47,26.92,29.58,32.01
2026-07-08 00:20,22.03,24.47,26.85,29.58,31.97
2026-07-08 00:40,22.03,24.49,26.93,29.57,31.95
2026-07-08 01:00,21.94,24.52,27.03,29.57,31.94
2026-07-08 01:20,21.98,24.41,26.90,29.54,32.05
2026-07-08 01:40,21.95,24.51,26.88,29.58,31.99
2026-07-08 02:00,21.95,24.46,26.90,29.56,31.96
2026-07-08 02:20,21.99,24.46,26.85,29.62,32.00
2026-07-08 02:40,21.93,24.41,26.95,29.59,31.95
2026-07-08 03:00,21.97,24.48,26.87,29.58,31.96
2026-07-08 03:20,22.04,24.48,26.90,29.62,31.97
2026-07-08 03:40,22.04,24.45,26.88,29.63,31.99
2026-07-08 04:00,21.99,24.48,26.86,29.65,31.96
2026-07-08 04:20,21.98,24.49,26.95,29.57,32.02
2026-07-08 04:40,22.01,24.44,26.86,29.63,32.06
2026-07-08 05:00,22.00,24.46,26.84,29.54,32.01
2026-07-08 05:20,21.96,24.50,26.85,29.64,32.00
2026-07-08 05:40,22.00,24.49,26.92,29.62,31.99
2026-07-08 06:00,21.95,24.57,26.86,29.61,32.03
2026-07-08 06:20,21.92,24.48,26.87,29.64,31.93
2026-07-08 06:40,21.94,24.46,26.97,29.60,31.99
2026-07-08 07:00,21.97,24.46,26.86,29.58,32.03
2026-07-08 07:20,22.02,24.44,26.82,29.60,32.02
2026-07-08 07:40,21.97,24.44,26.91,29.60,32.04
2026-07-08 08:00,21.99,24.37,26.87,29.49,32.04
2026-07-08 08:20,21.96,24.31,26.79,29.55,32.04
2026-07-08 08:40,21.85,24.41,26.81,29.54,32.00
2026-07-08 09:00,21.84,24.32,26.84,29.61,31.95
2026-07-08 09:20,21.87,24.31,26.87,29.57,32.03
2026-07-08 09:40,21.83,24.36,26.79,29.52,31.95
2026-07-08 10:00,21.73,24.28,26.77,29.57,32.01
2026-07-08 10:20,21.69,24.26,26.73,29.44,32.01
2026-07-08 10:40,21.67,24.22,26.74,29.55,32.00
2026-07-08 11:00,21.62,24.14,26.68,29.46,31.98
2026-07-08 11:20,21.61,24.16,26.75,29.49,31.96
2026-07-08 11:40,21.58,24.09,26.66,29.48,31.92
2026-07-08 12:00,21.51,24.14,26.66,29.48,32.02
2026-07-08 12:20,21.47,24.00,26.61,29.51,32.00
2026-07-08 12:40,21.44,24.00,26.56,29.45,31.98
2026-07-08 13:00,21.35,23.96,26.57,29.41,31.88
2026-07-08 13:20,21.34,23.97,26.61,29.47,32.02
2026-07-08 13:40,21.33,23.94,26.42,29.40,31.89
2026-07-08 14:00,21.30,23.95,26.43,29.42,32.02
2026-07-08 14:20,21.22,23.90,26.50,29.43,31.89
2026-07-08 14:40,21.16,23.86,26.46,29.46,32.06
2026-07-08 15:00,21.20,23.77,26.42,29.42,32.05
2026-07-08 15:20,21.10,23.80,26.43,29.34,31.91
2026-07-08 15:40,21.11,23.79,26.40,29.43,32.01
2026-07-08 16:00,21.09,23.78,26.37,29.35,32.01
2026-07-08 16:20,21.01,23.56,26.33,29.36,31.93
2026-07-08 16:40,20.95,23.71,26.41,29.44,32.07
2026-07-08 17:00,20.96,23.60,26.33,29.39,31.89
2026-07-08 17:20,20.91,23.65,26.24,29.35,32.02
2026-07-08 17:40,21.03,23.62,26.30,29.34,31.98
2026-07-08 18:00,20.93,23.58,26.30,29.27,32.01
2026-07-08 18:20,20.87,23.59,26.30,29.37,32.02
2026-07-08 18:40,20.90,23.52,26.25,29.33,32.00
2026-07-08 19:00,20.85,23.57,26.27,29.36,32.01
2026-07-08 19:20,20.89,23.66,26.26,29.39,31.98
2026-07-08 19:40,20.92,23.55,26.28,29.36,31.93
2026-07-08 20:00,20.86,23.56,26.29,29.32,31.98
2026-07-08 20:20,20.86,23.62,26.27,29.24,32.02
2026-07-08 20:40,20.89,23.56,26.25,29.36,31.99
2026-07-08 21:00,20.79,23.59,26.26,29.35,31.96
2026-07-08 21:20,20.84,23.58,26.23,29.37,31.89
2026-07-08 21:40,20.84,23.62,26.31,29.33,32.08
2026-07-08 22:00,20.89,23.56,26.19,29.35,31.95
2026-07-08 22:20,20.88,23.62,26.37,29.37,32.06
2026-07-08 22:40,20.93,23.60,26.31,29.40,32.01
2026-07-08 23:00,20.87,23.59,26.26,29.37,31.93
2026-07-08 23:20,20.86,23.61,26.25,29.34,31.96
2026-07-08 23:40,20.82,23.52,26.18,29.40,32.01
2026-07-09 00:00,20.85,23.51,26.28,29.33,31.99
2026-07-09 00:20,20.85,23.56,26.29,29.29,32.03
2026-07-09 00:40,20.90,23.63,26.27,29.38,31.99
2026-07-09 01:00,20.88,23.62,26.18,29.34,31.98
2026-07-09 01:20,20.80,23.55,26.28,29.29,32.02
2026-07-09 01:40,20.86,23.60,26.23,29.37,31.95
2026-07-09 02:00,20.82,23.57,26.24,29.29,32.08
2026-07-09 02:20,20.84,23.56,26.23,29.32,32.03
2026-07-09 02:40,20.92,23.60,26.26,29.32,32.03
2026-07-09 03:00,20.82,23.60,26.29,29.26,31.98
2026-07-09 03:20,20.88,23.56,26.28,29.40,32.03
2026-07-09 03:40,20.86,23.59,26.25,29.39,32.08
2026-07-09 04:00,20.91,23.62,26.24,29.34,31.93
2026-07-09 04:20,20.89,23.54,26.26,29.32,32.02
2026-07-09 04:40,20.88,23.64,26.28,29.31,32.10
2026-07-09 05:00,20.87,23.53,26.27,29.39,31.91
2026-07-09 05:20,20.88,23.60,26.27,29.38,31.93
2026-07-09 05:40,20.83,23.55,26.31,29.28,31.98
2026-07-09 06:00,20.92,23.56,26.31,29.39,32.05
2026-07-09 06:20,20.84,23.52,26.31,29.32,32.04
2026-07-09 06:40,20.84,23.45,26.24,29.34,32.00
2026-07-09 07:00,20.84,23.54,26.23,29.39,32.02
2026-07-09 07:20,20.82,23.58,26.26,29.28,31.99
2026-07-09 07:40,20.78,23.55,26.15,29.35,32.00
2026-07-09 08:00,20.79,23.52,26.23,29.30,31.94
2026-07-09 08:20,20.86,23.44,26.25,29.39,31.98
2026-07-09 08:40,20.83,23.54,26.21,29.29,31.96
2026-07-09 09:00,20.74,23.48,26.20,29.33,31.94
2026-07-09 09:20,20.73,23.38,26.16,29.30,32.03
2026-07-09 09:40,20.65,23.35,26.13,29.26,32.02
2026-07-09 10:00,20.66,23.42,26.22,29.29,31.97
2026-07-09 10:20,20.56,23.44,26.15,29.30,32.05
2026-07-09 10:40,20.64,23.37,26.05,29.34,31.93
2026-07-09 11:00,20.57,23.40,26.08,29.28,32.01
2026-07-09 11:20,20.53,23.29,26.02,29.29,32.06
2026-07-09 11:40,20.49,23.30,25.95,29.27,32.02
2026-07-09 12:00,20.51,23.32,25.95,29.20,32.00
2026-07-09 12:20,20.43,23.18,25.98,29.24,32.02
2026-07-09 12:40,20.36,23.17,25.85,29.30,31.98
2026-07-09 13:00,20.32,23.18,25.91,29.27,32.01
2026-07-09 13:20,20.35,23.11,25.97,29.24,32.06
2026-07-09 13:40,20.29,23.10,25.85,29.19,31.97
2026-07-09 14:00,20.25,23.07,25.90,29.14,32.01
2026-07-09 14:20,20.14,23.02,25.92,29.20,32.05
2026-07-09 14:40,20.29,23.04,25.90,29.18,32.00
2026-07-09 15:00,20.18,23.03,25.88,29.20,32.04
2026-07-09 15:20,20.15,22.96,25.84,29.10,32.02
2026-07-09 15:40,20.08,22.95,25.85,29.14,31.99
2026-07-09 16:00,20.05,22.90,25.81,29.22,31.97
2026-07-09 16:20,20.03,22.85,25.81,29.12,31.97
2026-07-09 16:40,20.10,22.92,25.79,29.16,32.02
2026-07-09 17:00,20.00,22.80,25.70,29.13,32.04
2026-07-09 17:20,19.97,22.84,25.71,29.18,32.00
2026-07-09 17:40,20.02,22.87,25.72,29.09,32.02
2026-07-09 18:00,19.98,22.81,25.70,29.15,31.99
2026-07-09 18:20,19.98,22.83,25.68,29.14,32.10
2026-07-09 18:40,19.97,22.81,25.73,29.10,32.04
2026-07-09 19:00,19.90,22.79,25.74,29.08,31.97
2026-07-09 19:20,19.89,22.76,25.69,29.09,31.94
2026-07-09 19:40,19.89,22.78,25.75,29.10,32.04
2026-07-09 20:00,19.98,22.86,25.65,29.14,32.03
2026-07-09 20:20,19.91,22.77,25.76,29.09,31.99
2026-07-09 20:40,19.93,22.81,25.66,29.18,31.89
2026-07-09 21:00,19.90,22.80,25.65,29.14,31.96
2026-07-09 21:20,19.92,22.83,25.67,29.13,32.03
2026-07-09 21:40,19.89,22.85,25.61,29.14,32.06
2026-07-09 22:00,19.96,22.86,25.66,29.11,31.99
2026-07-09 22:20,19.90,22.81,25.72,29.12,32.05
2026-07-09 22:40,19.87,22.76,25.67,29.13,32.04
2026-07-09 23:00,19.91,22.83,25.64,29.10,32.06
2026-07-09 23:20,19.98,22.82,25.70,29.11,32.07
2026-07-09 23:40,19.94,22.84,25.67,29.11,32.02
2026-07-10 00:00,19.91,22.67,25.63,29.12,32.02
2026-07-10 00:20,19.96,22.85,25.71,29.11,32.03
2026-07-10 00:40,20.00,22.76,25.77,29.16,31.99
2026-07-10 01:00,19.97,22.79,25.72,29.12,32.04
2026-07-10 01:20,19.98,22.79,25.60,29.06,32.00
2026-07-10 01:40,19.95,22.78,25.65,29.14,32.06
2026-07-10 02:00,20.01,22.83,25.73,29.11,32.00
2026-07-10 02:20,19.94,22.80,25.70,29.11,32.02
2026-07-10 02:40,19.93,22.83,25.69,29.11,32.02
2026-07-10 03:00,19.97,22.86,25.65,29.19,32.01
2026-07-10 03:20,19.89,22.77,25.71,29.14,32.08
2026-07-10 03:40,19.89,22.80,25.60,29.14,31.97
2026-07-10 04:00,19.88,22.77,25.64,29.19,32.03
2026-07-10 04:20,20.01,22.71,25.71,29.14,32.03
2026-07-10 04:40,19.92,22.81,25.69,29.13,31.91
2026-07-10 05:00,19.95,22.77,25.67,29.15,31.96
2026-07-10 05:20,19.95,22.84,25.77,29.07,32.02
2026-07-10 05:40,19.87,22.80,25.72,29.15,31.97
2026-07-10 06:00,19.96,22.84,25.69,29.11,31.99
2026-07-10 06:20,19.98,22.75,25.74,29.10,31.95
2026-07-10 06:40,19.94,22.78,25.71,29.12,32.03
2026-07-10 07:00,19.89,22.75,25.62,29.13,31.99
2026-07-10 07:20,19.92,22.81,25.70,29.18,31.93
2026-07-10 07:40,19.86,22.80,25.71,29.09,31.97
2026-07-10 08:00,19.92,22.74,25.67,29.18,32.00
2026-07-10 08:20,19.85,22.75,25.68,29.10,31.94
2026-07-10 08:40,19.83,22.82,25.65,29.07,32.03
2026-07-10 09:00,19.86,22.71,25.57,29.07,31.93
2026-07-10 09:20,19.81,22.65,25.60,29.14,32.00
2026-07-10 09:40,19.73,22.60,25.61,29.10,32.07
2026-07-10 10:00,19.74,22.60,25.57,29.04,31.92
2026-07-10 10:20,19.73,22.54,25.55,28.99,32.07
2026-07-10 10:40,19.74,22.62,25.51,29.03,31.96
2026-07-10 11:00,19.66,22.46,25.55,29.07,32.02
2026-07-10 11:20,19.67,22.44,25.48,29.10,31.98
2026-07-10 11:40,19.71,22.48,25.42,29.07,31.97
2026-07-10 12:00,19.62,22.47,25.45,29.05,31.94
2026-07-10 12:20,19.59,22.45,25.39,29.04,31.99
2026-07-10 12:40,19.54,22.44,25.40,29.02,31.97
2026-07-10 13:00,19.51,22.29,25.32,29.05,31.94
2026-07-10 13:20,19.52,22.30,25.30,29.02,32.01
2026-07-10 13:40,19.43,22.32,25.30,29.03,32.02
2026-07-10 14:00,19.43,22.24,25.34,28.87,32.04
2026-07-10 14:20,19.46,22.20,25.28,28.99,32.00
2026-07-10 14:40,19.38,22.23,25.27,28.96,32.01
2026-07-10 15:00,19.33,22.17,25.31,29.01,31.99
2026-07-10 15:20,19.33,22.20,25.28,28.99,32.01
2026-07-10 15:40,19.33,22.12,25.21,28.96,32.01
2026-07-10 16:00,19.30,22.12,25.27,28.94,32.00
2026-07-10 16:20,19.33,22.08,25.20,28.91,31.96
2026-07-10 16:40,19.22,22.03,25.15,28.87,31.91
2026-07-10 17:00,19.30,22.10,25.20,28.94,31.96
2026-07-10 17:20,19.25,22.05,25.12,28.93,32.00
2026-07-10 17:40,19.22,22.06,25.10,29.02,32.02
2026-07-10 18:00,19.26,21.99,25.13,28.90,31.96
2026-07-10 18:20,19.23,22.00,25.17,28.92,32.01
2026-07-10 18:40,19.23,21.97,25.10,28.86,31.95
2026-07-10 19:00,19.23,21.90,25.11,28.83,31.99
2026-07-10 19:20,19.20,21.96,25.15,28.90,32.00
2026-07-10 19:40,19.16,22.01,25.13,28.88,32.03
2026-07-10 20:00,19.18,21.97,25.13,28.96,31.99
2026-07-10 20:20,19.15,22.00,25.12,28.94,32.12
2026-07-10 20:40,19.19,21.95,25.09,28.96,31.95
2026-07-10 21:00,19.15,21.97,25.10,28.90,32.00
2026-07-10 21:20,19.31,21.96,25.03,28.90,31.97
2026-07-10 21:40,19.17,21.90,25.09,28.95,31.92
2026-07-10 22:00,19.25,21.99,25.14,28.87,32.01
2026-07-10 22:20,19.19,21.98,25.10,28.93,32.07
2026-07-10 22:40,19.18,21.95,25.09,28.93,32.09
2026-07-10 23:00,19.24,21.96,25.14,28.91,31.98
2026-07-10 23:20,19.20,21.93,25.06,28.85,32.00
2026-07-10 23:40,19.28,21.94,25.09,28.85,32.03
2026-07-11 00:00,19.27,22.01,25.07,28.84,32.02
2026-07-11 00:20,19.20,22.03,25.09,28.83,31.96
2026-07-11 00:40,19.19,21.91,25.07,28.89,32.01
2026-07-11 01:00,19.14,22.00,25.13,28.92,32.02
2026-07-11 01:20,19.18,21.99,25.15,28.90,32.11
2026-07-11 01:40,19.22,21.96,25.08,28.91,31.98
2026-07-11 02:00,19.19,22.04,25.06,28.88,32.03
2026-07-11 02:20,19.24,21.94,25.05,28.90,32.02
2026-07-11 02:40,19.21,22.02,25.08,28.99,31.95
2026-07-11 03:00,19.21,21.97,25.09,28.89,32.03
2026-07-11 03:20,19.22,21.94,25.11,28.93,32.01
2026-07-11 03:40,19.15,21.99,25.14,28.85,32.07
2026-07-11 04:00,19.22,21.95,25.09,28.93,32.07
2026-07-11 04:20,19.16,21.94,25.12,28.92,32.02
2026-07-11 04:40,19.17,21.95,25.13,28.95,32.04
2026-07-11 05:00,19.27,21.97,25.06,28.97,32.05
2026-07-11 05:20,19.16,21.91,25.12,28.88,32.01
2026-07-11 05:40,19.16,22.02,25.18,28.92,31.91
2026-07-11 06:00,19.23,21.97,25.13,28.91,31.98
2026-07-11 06:20,19.16,21.96,25.08,28.93,31.98
2026-07-11 06:40,19.17,21.93,25.09,28.87,32.02
2026-07-11 07:00,19.18,22.01,25.14,28.92,31.96
2026-07-11 07:20,19.13,21.93,25.18,28.87,32.01
2026-07-11 07:40,19.21,21.94,25.06,28.90,32.02
2026-07-11 08:00,19.18,21.90,25.06,28.92,31.98
2026-07-11 08:20,19.14,21.89,25.08,28.84,32.04
2026-07-11 08:40,19.11,21.95,25.06,28.84,31.97
2026-07-11 09:00,19.09,21.82,25.00,28.81,31.97
2026-07-11 09:20,19.16,21.91,24.99,28.93,31.92
2026-07-11 09:40,19.08,21.83,24.94,28.82,31.92
2026-07-11 10:00,19.08,21.83,25.00,28.82,32.02
2026-07-11 10:20,19.08,21.70,24.98,28.86,31.96
2026-07-11 10:40,18.97,21.73,24.85,28.77,32.02
2026-07-11 11:00,19.03,21.72,24.91,28.81,31.96
2026-07-11 11:20,18.95,21.68,24.91,28.83,32.08
2026-07-11 11:40,19.00,21.61,24.84,28.84,32.01
2026-07-11 12:00,18.98,21.60,24.84,28.83,31.98
2026-07-11 12:20,18.97,21.51,24.87,28.84,31.96
2026-07-11 12:40,18.89,21.54,24.74,28.72,32.05
2026-07-11 13:00,18.86,21.48,24.70,28.78,32.01
2026-07-11 13:20,18.77,21.43,24.72,28.77,32.01
2026-07-11 13:40,18.88,21.46,24.68,28.72,32.03
2026-07-11 14:00,18.76,21.39,24.70,28.75,31.93
2026-07-11 14:20,18.83,21.31,24.64,28.75,32.00
2026-07-11 14:40,18.77,21.43,24.57,28.72,31.99
2026-07-11 15:00,18.80,21.33,24.64,28.74,32.04
2026-07-11 15:20,18.74,21.21,24.61,28.73,32.04
2026-07-11 15:40,18.74,21.17,24.61,28.73,31.93
2026-07-11 16:00,18.71,21.19,24.52,28.69,32.06
2026-07-11 16:20,18.75,21.18,24.50,28.67,32.08
2026-07-11 16:40,18.75,21.11,24.49,28.61,31.98
2026-07-11 17:00,18.66,21.24,24.55,28.67,32.04
2026-07-11 17:20,18.66,21.13,24.48,28.60,32.05
2026-07-11 17:40,18.77,21.06,24.40,28.62,31.99
2026-07-11 18:00,18.68,21.08,24.52,28.63,31.97
2026-07-11 18:20,18.64,21.12,24.45,28.60,31.95
2026-07-11 18:40,18.61,21.15,24.41,28.62,32.03
2026-07-11 19:00,18.66,21.09,24.41,28.57,31.97
2026-07-11 19:20,18.62,21.09,24.52,28.58,32.09
2026-07-11 19:40,18.64,21.01,24.44,28.65,32.03
2026-07-11 20:00,18.65,21.07,24.44,28.68,32.04
2026-07-11 20:20,18.66,21.01,24.42,28.63,32.01
2026-07-11 20:40,18.60,21.13,24.46,28.62,31.99
2026-07-11 21:00,18.64,21.08,24.46,28.68,32.02
2026-07-11 21:20,18.61,20.97,24.43,28.71,31.95
2026-07-11 21:40,18.66,21.12,24.41,28.62,32.04
2026-07-11 22:00,18.64,21.05,24.43,28.60,32.04
2026-07-11 22:20,18.66,21.13,24.42,28.67,31.97
2026-07-11 22:40,18.64,21.07,24.41,28.67,32.03
2026-07-11 23:00,18.59,21.09,24.43,28.64,31.99
2026-07-11 23:20,18.63,21.11,24.43,28.68,32.02
2026-07-11 23:40,18.64,21.06,24.37,28.68,31.98
2026-07-12 00:00,18.69,21.04,24.34,28.62,32.02
2026-07-12 00:20,18.69,21.05,24.38,28.67,32.08
2026-07-12 00:40,18.61,21.10,24.44,28.65,32.02
2026-07-12 01:00,18.66,21.04,24.46,28.61,32.00
2026-07-12 01:20,18.66,21.07,24.43,28.65,32.05
2026-07-12 01:40,18.69,21.12,24.47,28.57,32.01
2026-07-12 02:00,18.64,21.09,24.41,28.65,32.04
2026-07-12 02:20,18.73,21.12,24.38,28.64,31.99
2026-07-12 02:40,18.63,21.12,24.43,28.63,32.03
2026-07-12 03:00,18.65,21.08,24.44,28.68,32.07
2026-07-12 03:20,18.61,20.98,24.44,28.63,32.06
2026-07-12 03:40,18.60,21.11,24.35,28.60,32.05
2026-07-12 04:00,18.64,21.02,24.38,28.60,31.94
2026-07-12 04:20,18.70,21.12,24.42,28.64,31.98
2026-07-12 04:40,18.57,21.10,24.43,28.61,32.06
2026-07-12 05:00,18.65,21.06,24.41,28.64,32.00
2026-07-12 05:20,18.58,21.07,24.56,28.61,32.01
2026-07-12 05:40,18.65,21.07,24.44,28.68,31.99
2026-07-12 06:00,18.66,21.07,24.44,28.57,32.02
2026-07-12 06:20,18.65,21.08,24.46,28.63,31.97
2026-07-12 06:40,18.64,21.03,24.40,28.66,31.96
2026-07-12 07:00,18.68,21.03,24.45,28.60,31.98
2026-07-12 07:20,18.60,21.01,24.46,28.70,32.06
2026-07-12 07:40,18.72,21.01,24.35,28.65,32.04
2026-07-12 08:00,18.58,20.99,24.38,28.64,31.93
2026-07-12 08:20,18.63,20.98,24.40,28.58,32.00
2026-07-12 08:40,18.62,21.02,24.34,28.63,31.99
2026-07-12 09:00,18.63,20.99,24.35,28.60,31.93
2026-07-12 09:20,18.58,20.92,24.35,28.64,31.97
2026-07-12 09:40,18.63,20.95,24.32,28.62,32.00
2026-07-12 10:00,18.57,20.89,24.30,28.57,31.91
2026-07-12 10:20,18.55,20.85,24.31,28.59,31.98
2026-07-12 10:40,18.56,20.89,24.17,28.54,32.01
2026-07-12 11:00,18.60,20.89,24.24,28.60,31.97
2026-07-12 11:20,18.46,20.84,24.14,28.59,31.95
2026-07-12 11:40,18.47,20.85,24.18,28.57,31.97
2026-07-12 12:00,18.46,20.72,24.18,28.47,31.96
2026-07-12 12:20,18.53,20.73,24.11,28.53,31.99
2026-07-12 12:40,18.48,20.68,24.06,28.50,31.95
2026-07-12 13:00,18.44,20.67,24.12,28.46,32.06
2026-07-12 13:20,18.45,20.60,24.02,28.45,31.99
2026-07-12 13:40,18.38,20.64,24.08,28.48,32.00
2026-07-12 14:00,18.45,20.65,23.94,28.42,32.04
2026-07-12 14:20,18.36,20.64,24.02,28.47,32.05
2026-07-12 14:40,18.39,20.62,24.03,28.41,32.01
2026-07-12 15:00,18.34,20.55,23.90,28.39,32.01
2026-07-12 15:20,18.44,20.58,23.93,28.52,32.09
2026-07-12 15:40,18.32,20.46,23.89,28.47,31.96
2026-07-12 16:00,18.30,20.50,23.87,28.40,31.95
2026-07-12 16:20,18.30,20.47,23.81,28.39,32.06
2026-07-12 16:40,18.30,20.50,23.79,28.37,32.06
2026-07-12 17:00,18.29,20.45,23.81,28.42,31.93
2026-07-12 17:20,18.24,20.41,23.84,28.31,32.00
2026-07-12 17:40,18.27,20.47,23.81,28.48,31.97
2026-07-12 18:00,18.29,20.46,23.71,28.40,31.96
2026-07-12 18:20,18.24,20.40,23.77,28.42,31.96
2026-07-12 18:40,18.24,20.39,23.77,28.44,31.98
2026-07-12 19:00,18.33,20.35,23.80,28.40,32.08
2026-07-12 19:20,18.27,20.39,23.79,28.35,31.96
2026-07-12 19:40,18.18,20.32,23.75,28.36,32.00
2026-07-12 20:00,18.23,20.42,23.74,28.39,32.02
2026-07-12 20:20,18.31,20.35,23.72,28.39,32.03
2026-07-12 20:40,18.28,20.43,23.73,28.37,32.06
2026-07-12 21:00,18.29,20.46,23.75,28.38,32.08
2026-07-12 21:20,18.30,20.34,23.73,28.36,32.06
2026-07-12 21:40,18.22,20.36,23.74,28.40,32.01
2026-07-12 22:00,18.25,20.44,23.75,28.33,32.02
2026-07-12 22:20,18.21,20.39,23.81,28.38,32.01
2026-07-12 22:40,18.22,20.33,23.76,28.42,32.03
2026-07-12 23:00,18.26,20.41,23.82,28.38,31.97
2026-07-12 23:20,18.25,20.39,23.77,28.28,32.07
2026-07-12 23:40,18.23,20.42,23.75,28.32,32.01
2026-07-13 00:00,18.26,20.30,23.70,28.40,31.99
2026-07-13 00:20,18.21,20.35,23.78,28.40,32.02
2026-07-13 00:40,18.30,20.36,23.74,28.40,32.05
2026-07-13 01:00,18.24,20.42,23.77,28.32,32.02
2026-07-13 01:20,18.22,20.43,23.78,28.40,31.92
2026-07-13 01:40,18.29,20.33,23.75,28.41,31.96
2026-07-13 02:00,18.18,20.38,23.85,28.38,32.02
2026-07-13 02:20,18.27,20.38,23.75,28.36,31.96
2026-07-13 02:40,18.26,20.36,23.80,28.36,32.02
2026-07-13 03:00,18.32,20.36,23.72,28.37,32.02
2026-07-13 03:20,18.27,20.41,23.81,28.31,32.09
2026-07-13 03:40,18.21,20.41,23.71,28.34,32.04
2026-07-13 04:00,18.26,20.44,23.73,28.39,31.97
2026-07-13 04:20,18.28,20.41,23.69,28.29,31.98
2026-07-13 04:40,18.28,20.32,23.74,28.41,32.00
2026-07-13 05:00,18.21,20.40,23.77,28.32,32.01
2026-07-13 05:20,18.23,20.39,23.76,28.37,31.98
2026-07-13 05:40,18.34,20.37,23.72,28.32,31.93
2026-07-13 06:00,18.23,20.42,23.78,28.31,32.05
2026-07-13 06:20,18.26,20.40,23.73,28.39,31.98
2026-07-13 06:40,18.27,20.36,23.71,28.40,32.01
2026-07-13 07:00,18.27,20.34,23.77,28.38,31.99
2026-07-13 07:20,18.26,20.35,23.73,28.41,32.00
2026-07-13 07:40,18.24,20.39,23.79,28.38,31.93
2026-07-13 08:00,18.30,20.33,23.68,28.44,31.98
2026-07-13 08:20,18.29,20.37,23.72,28.38,31.98
2026-07-13 08:40,18.23,20.39,23.65,28.40,32.01
2026-07-13 09:00,18.23,20.24,23.60,28.38,31.96
2026-07-13 09:20,18.21,20.36,23.67,28.28,32.05
2026-07-13 09:40,18.23,20.32,23.70,28.25,31.96
2026-07-13 10:00,18.28,20.27,23.64,28.25,32.04
2026-07-13 10:20,18.19,20.17,23.58,28.31,32.00
2026-07-13 10:40,18.12,20.30,23.59,28.31,32.05
2026-07-13 11:00,18.23,20.21,23.53,28.31,31.98
2026-07-13 11:20,18.16,20.23,23.57,28.25,32.04
2026-07-13 11:40,18.10,20.22,23.53,28.28,32.01
2026-07-13 12:00,18.16,20.16,23.56,28.27,31.96
2026-07-13 12:20,18.15,20.18,23.50,28.26,31.93
2026-07-13 12:40,18.12,20.08,23.45,28.25,32.01
2026-07-13 13:00,18.09,20.08,23.39,28.24,31.99
2026-07-13 13:20,18.05,20.08,23.39,28.19,32.09
2026-07-13 13:40,18.09,20.05,23.38,28.22,32.02
2026-07-13 14:00,18.08,20.01,23.32,28.22,31.92
2026-07-13 14:20,18.05,20.07,23.31,28.22,32.01
2026-07-13 14:40,18.09,20.07,23.27,28.22,32.03
2026-07-13 15:00,18.07,20.01,23.30,28.25,31.96
2026-07-13 15:20,18.21,19.99,23.26,28.19,32.02
2026-07-13 15:40,18.40,19.96,23.20,28.13,32.04
2026-07-13 16:00,18.52,19.99,23.27,28.21,31.99
2026-07-13 16:20,18.53,20.01,23.13,28.15,31.96
2026-07-13 16:40,18.49,19.94,23.16,28.13,32.00
2026-07-13 17:00,18.49,19.91,23.17,28.13,31.99
2026-07-13 17:20,18.56,19.88,23.12,28.15,32.05
2026-07-13 17:40,18.46,19.91,23.14,28.09,31.95
2026-07-13 18:00,18.48,19.91,23.07,28.10,32.03
2026-07-13 18:20,18.48,19.94,23.10,28.10,31.97
2026-07-13 18:40,18.50,19.84,23.10,28.08,31.96
2026-07-13 19:00,18.59,19.91,23.02,28.00,32.01
2026-07-13 19:20,18.47,19.86,23.11,28.08,31.99
2026-07-13 19:40,18.46,19.85,23.14,28.15,32.07
2026-07-13 20:00,18.44,19.90,23.13,28.13,31.98
2026-07-13 20:20,18.44,19.80,23.11,28.10,32.00
2026-07-13 20:40,18.45,19.79,23.06,28.06,31.99
2026-07-13 21:00,18.47,19.88,23.10,28.08,31.99
2026-07-13 21:20,18.50,19.85,23.05,28.14,32.01
2026-07-13 21:40,18.47,19.91,23.07,28.16,32.05
2026-07-13 22:00,18.50,19.86,23.03,28.14,31.99
2026-07-13 22:20,18.42,19.93,23.11,28.09,32.08
2026-07-13 22:40,18.51,19.84,23.11,28.04,31.97
2026-07-13 23:00,18.49,19.95,23.06,28.13,31.99
2026-07-13 23:20,18.45,19.91,23.05,28.10,32.05
2026-07-13 23:40,18.52,19.86,23.04,28.05,32.01
2026-07-14 00:00,18.47,19.95,23.10,28.14,31.97
2026-07-14 00:20,18.40,19.86,23.06,28.09,31.96
2026-07-14 00:40,18.51,19.89,23.16,28.16,32.08
2026-07-14 01:00,18.50,19.86,23.12,28.15,31.98
2026-07-14 01:20,18.49,19.85,23.11,28.04,31.99
2026-07-14 01:40,18.47,19.83,23.04,28.13,31.95
2026-07-14 02:00,18.46,19.86,23.04,28.12,31.98
2026-07-14 02:20,18.46,19.89,23.06,28.05,32.06
2026-07-14 02:40,18.47,19.86,23.05,28.06,32.03
2026-07-14 03:00,18.43,19.93,23.10,28.07,31.96
2026-07-14 03:20,18.50,19.82,23.05,28.13,31.94
2026-07-14 03:40,18.54,19.88,23.10,28.10,31.98
2026-07-14 04:00,18.39,19.85,23.09,28.06,31.96
2026-07-14 04:20,18.54,19.88,23.14,28.06,32.02
2026-07-14 04:40,18.45,19.82,23.10,28.14,31.99
2026-07-14 05:00,18.46,19.90,23.13,28.16,32.01
2026-07-14 05:20,18.48,19.87,23.08,28.07,32.06
2026-07-14 05:40,18.56,19.83,23.08,28.17,31.97
2026-07-14 06:00,18.47,19.86,23.09,28.15,32.00
2026-07-14 06:20,18.49,19.88,23.02,28.08,31.96
2026-07-14 06:40,18.56,19.89,22.99,28.05,31.97
2026-07-14 07:00,18.49,19.90,23.06,28.14,32.02
2026-07-14 07:20,18.39,19.83,23.10,28.14,31.99
2026-07-14 07:40,18.43,19.88,23.03,28.12,31.95
2026-07-14 08:00,18.50,19.78,23.05,28.01,31.98
2026-07-14 08:20,18.47,19.79,23.06,28.04,31.98
2026-07-14 08:40,18.45,19.85,23.05,28.03,31.94
2026-07-14 09:00,18.47,19.83,22.98,28.11,31.89
2026-07-14 09:20,18.46,19.79,23.00,28.05,32.00
2026-07-14 09:40,18.48,19.77,22.95,28.10,31.99
2026-07-14 10:00,18.38,19.80,22.92,28.12,32.01
2026-07-14 10:20,18.39,19.74,22.99,28.04,31.97
2026-07-14 10:40,18.31,19.77,22.95,28.04,32.02
2026-07-14 11:00,18.36,19.79,22.87,28.03,31.93
2026-07-14 11:20,18.37,19.73,22.92,27.97,31.99
2026-07-14 11:40,18.37,19.76,22.85,27.99,31.99
2026-07-14 12:00,18.39,19.70,22.83,28.04,31.98
2026-07-14 12:20,18.31,19.69,22.86,27.98,31.97
2026-07-14 12:40,18.34,19.73,22.72,28.02,31.99
2026-07-14 13:00,18.24,19.69,22.76,27.96,32.04
2026-07-14 13:20,18.29,19.69,22.69,28.04,32.00
2026-07-14 13:40,18.31,19.70,22.69,27.95,31.97
2026-07-14 14:00,18.27,19.68,22.69,28.02,32.01
2026-07-14 14:20,18.33,19.65,22.61,27.92,32.00
2026-07-14 14:40,18.24,19.63,22.59,27.94,31.99
2026-07-14 15:00,18.25,19.59,22.67,27.89,32.01
2026-07-14 15:20,18.27,19.61,22.64,27.98,32.09
2026-07-14 15:40,18.18,19.64,22.55,27.85,32.01
2026-07-14 16:00,18.22,19.59,22.52,27.94,32.01
2026-07-14 16:20,18.26,19.56,22.51,27.87,31.97
2026-07-14 16:40,18.14,19.49,22.58,27.84,31.98
2026-07-14 17:00,18.20,19.50,22.45,27.97,32.03
2026-07-14 17:20,18.25,19.55,22.48,27.87,32.00
2026-07-14 17:40,18.18,19.62,22.52,27.91,32.00
2026-07-14 18:00,18.15,19.54,22.44,27.93,31.99
2026-07-14 18:20,18.14,19.51,22.50,27.84,31.94
2026-07-14 18:40,18.16,19.60,22.49,27.88,32.01
2026-07-14 19:00,18.20,19.52,22.50,27.91,31.97
2026-07-14 19:20,18.19,19.46,22.43,27.93,32.03
2026-07-14 19:40,18.11,19.48,22.46,27.88,31.98
2026-07-14 20:00,18.18,19.55,22.47,27.96,32.02
2026-07-14 20:20,18.15,19.57,22.42,27.98,32.04
2026-07-14 20:40,18.12,19.56,22.40,27.85,32.02
2026-07-14 21:00,18.19,19.56,22.48,27.86,32.02
2026-07-14 21:20,18.22,19.56,22.50,27.90,32.04
2026-07-14 21:40,18.11,19.56,22.47,27.87,32.02
2026-07-14 22:00,18.19,19.49,22.48,27.90,32.00
2026-07-14 22:20,18.14,19.57,22.45,27.82,32.00
2026-07-14 22:40,18.15,19.56,22.39,27.81,32.01
2026-07-14 23:00,18.18,19.49,22.48,27.89,31.93
2026-07-14 23:20,18.17,19.53,22.39,27.77,32.03
2026-07-14 23:40,18.18,19.53,22.46,27.82,32.06
2026-07-15 00:00,18.11,19.55,22.50,27.95,31.98
2026-07-15 00:20,18.19,19.56,22.45,27.84,31.99
2026-07-15 00:40,18.20,19.55,22.42,27.92,31.95
2026-07-15 01:00,18.11,19.51,22.47,27.98,32.00
2026-07-15 01:20,18.16,19.60,22.48,27.89,31.98
2026-07-15 01:40,18.21,19.57,22.40,27.92,31.94
2026-07-15 02:00,18.10,19.56,22.44,27.86,32.00
2026-07-15 02:20,18.16,19.51,22.38,27.90,32.01
2026-07-15 02:40,18.18,19.60,22.42,27.83,31.94
2026-07-15 03:00,18.13,19.49,22.52,27.84,32.01
2026-07-15 03:20,18.14,19.55,22.49,27.89,32.03
2026-07-15 03:40,18.15,19.46,22.39,27.88,31.99
2026-07-15 04:00,18.11,19.55,22.42,27.84,31.95
2026-07-15 04:20,18.11,19.52,22.53,27.86,32.07
2026-07-15 04:40,18.19,19.50,22.52,27.87,32.08
2026-07-15 05:00,18.12,19.53,22.45,27.83,32.07
2026-07-15 05:20,18.17,19.46,22.45,27.85,31.95
2026-07-15 05:40,18.27,19.54,22.45,27.92,32.07
2026-07-15 06:00,18.18,19.54,22.48,27.88,31.95
2026-07-15 06:20,18.20,19.51,22.49,27.81,32.02
2026-07-15 06:40,18.14,19.52,22.36,27.88,31.98
2026-07-15 07:00,18.19,19.55,22.44,27.88,31.98
2026-07-15 07:20,18.09,19.47,22.52,27.87,32.03
2026-07-15 07:40,18.16,19.49,22.47,27.91,31.97
2026-07-15 08:00,18.12,19.49,22.38,27.88,32.00
2026-07-15 08:20,18.14,19.51,22.47,27.81,32.01
2026-07-15 08:40,18.17,19.41,22.41,27.85,32.00
2026-07-15 09:00,18.13,19.54,22.34,27.90,31.97
2026-07-15 09:20,18.15,19.53,22.30,27.85,32.01
2026-07-15 09:40,18.07,19.48,22.38,27.84,31.97
2026-07-15 10:00,18.16,19.47,22.34,27.89,31.98
2026-07-15 10:20,18.13,19.53,22.32,27.85,31.97
2026-07-15 10:40,18.11,19.48,22.30,27.76,32.04
2026-07-15 11:00,18.14,19.40,22.21,27.75,32.01
2026-07-15 11:20,18.08,19.42,22.23,27.81,32.11
2026-07-15 11:40,18.12,19.42,22.28,27.81,32.02
2026-07-15 12:00,18.07,19.45,22.24,27.76,32.00
2026-07-15 12:20,18.09,19.36,22.19,27.77,31.98
2026-07-15 12:40,18.07,19.40,22.20,27.75,32.02
2026-07-15 13:00,18.04,19.36,22.17,27.76,32.07
2026-07-15 13:20,18.07,19.28,22.16,27.73,32.04
2026-07-15 13:40,18.03,19.40,22.07,27.73,32.01
2026-07-15 14:00,18.01,19.35,22.09,27.72,31.98
2026-07-15 14:20,17.97,19.36,22.09,27.70,31.99
2026-07-15 14:40,18.03,19.35,22.09,27.69,32.01
2026-07-15 15:00,18.02,19.32,21.95,27.68,31.89
2026-07-15 15:20,17.94,19.40,21.99,27.66,32.05
2026-07-15 15:40,18.00,19.29,21.98,27.66,31.96
2026-07-15 16:00,18.03,19.29,22.01,27.68,31.97
2026-07-15 16:20,17.94,19.30,22.00,27.61,32.02
2026-07-15 16:40,17.97,19.30,21.94,27.64,32.01
2026-07-15 17:00,18.00,19.27,21.98,27.63,31.92
2026-07-15 17:20,17.98,19.29,21.86,27.67,32.01
2026-07-15 17:40,17.89,19.32,21.91,27.64,31.97
2026-07-15 18:00,17.89,19.27,21.94,27.66,32.00
2026-07-15 18:20,18.06,19.33,21.86,27.64,31.97
2026-07-15 18:40,17.94,19.28,22.04,27.62,32.00
2026-07-15 19:00,17.91,19.29,21.83,27.57,31.98
2026-07-15 19:20,17.97,19.27,21.87,27.62,31.94
2026-07-15 19:40,17.90,19.22,21.95,27.57,31.88
2026-07-15 20:00,17.95,19.27,21.88,27.62,32.00
2026-07-15 20:20,17.96,19.29,21.95,27.64,31.94
2026-07-15 20:40,17.96,19.22,21.90,27.64,32.00
2026-07-15 21:00,18.01,19.20,21.89,27.67,31.98
2026-07-15 21:20,17.95,19.23,21.89,27.60,31.99
2026-07-15 21:40,17.95,19.26,21.87,27.68,31.99
2026-07-15 22:00,17.96,19.33,21.89,27.67,31.98
2026-07-15 22:20,17.94,19.25,21.91,27.66,31.98
2026-07-15 22:40,18.01,19.17,21.88,27.60,32.08
2026-07-15 23:00,17.93,19.23,21.92,27.59,31.95
2026-07-15 23:20,17.98,19.20,21.93,27.60,31.98
2026-07-15 23:40,17.95,19.24,21.93,27.63,32.03
2026-07-16 00:00,17.96,19.30,21.87,27.62,32.01
2026-07-16 00:20,17.97,19.23,21.91,27.58,31.99
2026-07-16 00:40,17.97,19.27,21.86,27.58,32.01
2026-07-16 01:00,17.97,19.25,21.94,27.59,32.02
2026-07-16 01:20,17.98,19.32,21.87,27.62,31.97
2026-07-16 01:40,18.00,19.21,21.87,27.64,32.05
2026-07-16 02:00,17.96,19.24,21.83,27.60,32.01
2026-07-16 02:20,17.99,19.27,21.88,27.67,32.01
2026-07-16 02:40,18.09,19.27,21.91,27.63,31.99
2026-07-16 03:00,17.94,19.21,21.95,27.57,32.07
2026-07-16 03:20,17.92,19.27,21.87,27.63,31.98
2026-07-16 03:40,17.93,19.29,21.88,27.60,31.98
2026-07-16 04:00,17.91,19.27,21.88,27.58,31.95
2026-07-16 04:20,18.02,19.21,21.83,27.57,32.02
2026-07-16 04:40,17.92,19.30,21.92,27.63,31.95
2026-07-16 05:00,18.00,19.19,21.93,27.61,32.03
2026-07-16 05:20,17.93,19.30,21.96,27.62,31.96
2026-07-16 05:40,17.94,19.26,21.89,27.57,32.00
2026-07-16 06:00,17.92,19.29,21.92,27.60,31.96
2026-07-16 06:20,17.96,19.29,21.82,27.60,31.99
2026-07-16 06:40,17.99,19.31,21.86,27.62,32.03
2026-07-16 07:00,17.96,19.27,21.88,27.65,31.95
2026-07-16 07:20,17.97,19.26,21.91,27.60,32.01
2026-07-16 07:40,18.03,19.20,21.92,27.50,32.07
2026-07-16 08:00,18.02,19.22,21.85,27.58,32.09
2026-07-16 08:20,17.91,19.29,21.83,27.56,31.95
2026-07-16 08:40,17.96,19.27,21.90,27.58,31.95
2026-07-16 09:00,17.94,19.25,21.85,27.51,31.96
2026-07-16 09:20,17.94,19.26,21.78,27.57,32.00
2026-07-16 09:40,17.95,19.15,21.75,27.61,32.01
2026-07-16 10:00,17.90,19.17,21.83,27.59,32.06
2026-07-16 10:20,17.94,19.22,21.81,27.58,32.04
2026-07-16 10:40,17.94,19.19,21.80,27.63,32.00
2026-07-16 11:00,17.93,19.20,21.68,27.58,32.02
2026-07-16 11:20,17.91,19.22,21.71,27.56,31.98
2026-07-16 11:40,17.84,19.24,21.76,27.53,31.97
2026-07-16 12:00,17.88,19.25,21.71,27.58,32.06
2026-07-16 12:20,17.81,19.15,21.70,27.55,32.06
2026-07-16 12:40,17.89,19.18,21.71,27.57,32.03
2026-07-16 13:00,17.92,19.23,21.72,27.46,31.93
2026-07-16 13:20,17.95,19.11,21.69,27.45,32.01
2026-07-16 13:40,17.84,19.15,21.59,27.53,32.00
2026-07-16 14:00,17.89,19.14,21.65,27.50,32.04
2026-07-16 14:20,17.91,19.13,21.64,27.48,31.93
2026-07-16 14:40,17.83,19.06,21.55,27.49,32.02
2026-07-16 15:00,17.82,19.09,21.63,27.42,31.97
2026-07-16 15:20,17.85,19.13,21.51,27.51,31.95
2026-07-16 15:40,17.87,19.12,21.59,27.47,32.03
2026-07-16 16:00,17.86,19.06,21.58,27.38,31.96
2026-07-16 16:20,17.78,19.12,21.47,27.39,32.04
2026-07-16 16:40,17.84,19.15,21.61,27.45,32.02
2026-07-16 17:00,17.82,19.14,21.48,27.49,32.06
2026-07-16 17:20,17.83,19.13,21.49,27.49,32.04
2026-07-16 17:40,17.83,19.09,21.49,27.35,31.94
2026-07-16 18:00,17.92,19.10,21.44,27.43,32.00
2026-07-16 18:20,17.80,19.04,21.43,27.39,31.95
2026-07-16 18:40,17.83,19.08,21.47,27.44,31.97
2026-07-16 19:00,17.81,19.15,21.47,27.51,32.14
2026-07-16 19:20,17.81,19.14,21.55,27.42,32.03
2026-07-16 19:40,17.89,19.07,21.45,27.45,32.00
2026-07-16 20:00,17.82,19.05,21.41,27.45,32.01
2026-07-16 20:20,17.79,19.13,21.48,27.49,31.97
2026-07-16 20:40,17.83,19.07,21.43,27.44,32.06
2026-07-16 21:00,17.85,19.10,21.49,27.34,32.03
2026-07-16 21:20,17.86,19.03,21.47,27.46,31.92
2026-07-16 21:40,17.83,18.99,21.51,27.42,31.96
2026-07-16 22:00,17.78,19.02,21.49,27.35,31.99
2026-07-16 22:20,17.83,19.11,21.44,27.41,31.98
2026-07-16 22:40,17.84,19.13,21.49,27.34,32.02
2026-07-16 23:00,17.79,19.07,21.42,27.34,31.96
2026-07-16 23:20,17.82,19.12,21.47,27.33,31.99
2026-07-16 23:40,17.83,19.09,21.41,27.41,32.08
2026-07-17 00:00,17.83,19.03,21.43,27.38,32.03
2026-07-17 00:20,17.83,19.05,21.47,27.36,32.04
2026-07-17 00:40,17.78,19.11,21.45,27.39,32.00
2026-07-17 01:00,17.81,19.05,21.47,27.34,32.06
2026-07-17 01:20,17.86,19.09,21.45,27.36,32.02
2026-07-17 01:40,17.87,19.17,21.46,27.46,32.01
2026-07-17 02:00,17.81,19.10,21.47,27.43,31.99
2026-07-17 02:20,17.93,19.09,21.42,27.36,31.98
2026-07-17 02:40,17.82,19.14,21.58,27.47,32.06
2026-07-17 03:00,17.87,19.06,21.44,27.46,32.01
2026-07-17 03:20,17.75,19.13,21.45,27.36,31.99
2026-07-17 03:40,17.85,19.13,21.46,27.39,32.04
2026-07-17 04:00,17.82,19.06,21.50,27.40,31.94
2026-07-17 04:20,17.79,19.03,21.44,27.38,31.98
2026-07-17 04:40,17.80,19.13,21.47,27.37,31.92
2026-07-17 05:00,17.82,19.08,21.47,27.40,31.97
2026-07-17 05:20,17.90,19.05,21.46,27.45,32.01
2026-07-17 05:40,17.81,18.98,21.48,27.35,32.06
2026-07-17 06:00,17.82,19.09,21.46,27.44,31.92
2026-07-17 06:20,17.79,19.08,21.51,27.39,32.00
2026-07-17 06:40,17.84,19.10,21.51,27.49,31.96
2026-07-17 07:00,17.86,19.07,21.45,27.46,31.97
2026-07-17 07:20,17.85,19.06,21.40,27.35,32.00
2026-07-17 07:40,17.78,19.15,21.46,27.38,32.00
2026-07-17 08:00,17.79,19.02,21.48,27.36,31.92
2026-07-17 08:20,17.75,19.06,21.44,27.30,32.02
2026-07-17 08:40,17.82,19.03,21.53,27.41,32.01
2026-07-17 09:00,17.83,19.02,21.45,27.42,31.98
2026-07-17 09:20,17.80,19.08,21.40,27.38,31.97
2026-07-17 09:40,17.80,19.10,21.46,27.37,31.97
2026-07-17 10:00,17.76,19.04,21.46,27.38,31.98
2026-07-17 10:20,17.71,19.05,21.41,27.31,32.01
2026-07-17 10:40,17.82,19.07,21.38,27.39,32.06
2026-07-17 11:00,17.76,19.00,21.38,27.34,32.06
2026-07-17 11:20,17.76,19.01,21.35,27.31,31.92
2026-07-17 11:40,17.78,19.08,21.32,27.35,32.06
2026-07-17 12:00,17.70,19.02,21.34,27.34,32.06
2026-07-17 12:20,17.75,19.05,21.23,27.33,32.02
2026-07-17 12:40,17.71,19.03,21.25,27.25,31.98
2026-07-17 13:00,17.84,19.01,21.31,27.31,31.97
2026-07-17 13:20,17.84,19.06,21.25,27.27,32.02
2026-07-17 13:40,17.80,18.93,21.25,27.25,31.98
2026-07-17 14:00,17.76,18.99,21.30,27.27,31.92
2026-07-17 14:20,17.75,18.95,21.23,27.25,32.00
2026-07-17 14:40,17.78,18.94,21.24,27.24,32.00
2026-07-17 15:00,17.68,18.94,21.25,27.32,31.98
2026-07-17 15:20,17.72,18.94,21.23,27.18,32.03
2026-07-17 15:40,17.81,18.95,21.19,27.15,32.01
2026-07-17 16:00,17.73,18.96,21.23,27.21,32.00
2026-07-17 16:20,17.70,18.95,21.21,27.21,31.95
2026-07-17 16:40,17.77,18.92,21.12,27.14,31.98
2026-07-17 17:00,17.74,18.99,21.17,27.24,32.02
2026-07-17 17:20,17.72,18.88,21.15,27.14,31.98
2026-07-17 17:40,17.80,18.95,21.20,27.22,32.01
2026-07-17 18:00,17.77,18.94,21.15,27.15,32.06
2026-07-17 18:20,17.76,19.01,21.12,27.15,31.97
2026-07-17 18:40,17.76,18.95,21.09,27.10,31.98
2026-07-17 19:00,17.73,18.93,21.16,27.20,32.10
2026-07-17 19:20,17.72,18.95,21.16,27.17,32.03
2026-07-17 19:40,17.75,18.96,21.00,27.11,31.98
2026-07-17 20:00,17.75,18.88,21.08,27.13,32.01
2026-07-17 20:20,17.68,19.00,21.11,27.17,31.97
2026-07-17 20:40,17.75,18.90,21.12,27.22,32.10
2026-07-17 21:00,17.70,19.02,21.19,27.12,31.99
2026-07-17 21:20,17.67,19.02,21.08,27.18,31.98
2026-07-17 21:40,17.73,19.02,21.08,27.09,31.96
2026-07-17 22:00,17.68,19.00,21.15,27.06,31.99
2026-07-17 22:20,17.74,19.00,21.05,27.21,31.98
2026-07-17 22:40,17.79,18.97,21.04,27.22,32.03
2026-07-17 23:00,17.70,19.00,21.04,27.13,31.95
2026-07-17 23:20,17.70,18.95,21.22,27.19,32.01
2026-07-17 23:40,17.71,18.93,21.17,27.17,32.00
2026-07-18 00:00,17.72,18.99,21.07,27.11,32.03
2026-07-18 00:20,17.64,19.00,21.06,27.18,31.97
2026-07-18 00:40,17.75,18.97,21.15,27.13,32.02
2026-07-18 01:00,17.78,18.92,21.15,27.19,31.99
2026-07-18 01:20,17.71,18.98,21.15,27.20,32.01
2026-07-18 01:40,17.72,18.99,21.09,27.16,31.98
2026-07-18 02:00,17.72,18.97,21.04,27.18,31.96
2026-07-18 02:20,17.73,18.98,21.15,27.17,31.97
2026-07-18 02:40,17.67,18.90,21.08,27.09,31.99
2026-07-18 03:00,17.71,18.99,21.18,27.20,31.92
2026-07-18 03:20,17.74,18.97,21.08,27.14,32.06
2026-07-18 03:40,17.75,18.97,21.10,27.22,32.04
2026-07-18 04:00,17.73,18.92,21.07,27.19,31.96
2026-07-18 04:20,17.71,18.91,21.12,27.16,32.06
2026-07-18 04:40,17.66,18.95,21.16,27.14,31.98
2026-07-18 05:00,17.67,18.94,21.11,27.20,31.95
2026-07-18 05:20,17.70,19.01,21.06,27.11,32.02
2026-07-18 05:40,17.77,18.97,21.19,27.18,31.92
2026-07-18 06:00,17.72,18.97,21.07,27.20,32.01
2026-07-18 06:20,17.75,18.99,21.16,27.23,32.01
2026-07-18 06:40,17.77,18.92,21.13,27.21,31.98
2026-07-18 07:00,17.69,19.00,21.10,27.13,31.99
2026-07-18 07:20,17.72,18.99,21.11,27.13,32.05
2026-07-18 07:40,17.71,18.94,21.08,27.18,32.03
2026-07-18 08:00,17.72,18.86,21.13,27.15,32.04
2026-07-18 08:20,17.77,18.88,21.02,27.18,32.01
2026-07-18 08:40,17.71,18.91,21.03,27.18,32.05
2026-07-18 09:00,17.69,18.94,21.06,27.08,32.00
2026-07-18 09:20,17.62,18.89,21.02,27.19,31.98
2026-07-18 09:40,17.69,18.90,21.05,27.18,32.03
2026-07-18 10:00,17.66,18.95,21.04,27.11,32.02
2026-07-18 10:20,17.65,18.96,21.02,27.12,31.98
2026-07-18 10:40,17.62,18.90,20.99,27.21,31.99
2026-07-18 11:00,17.74,18.93,21.00,27.09,32.03
2026-07-18 11:20,17.67,18.92,20.96,27.11,31.99
2026-07-18 11:40,17.72,18.90,20.97,27.11,32.05
2026-07-18 12:00,17.78,18.86,21.01,27.09,32.01
2026-07-18 12:20,17.65,18.81,21.03,27.06,31.97
2026-07-18 12:40,17.65,18.85,20.93,27.05,31.96
2026-07-18 13:00,17.62,18.86,20.93,27.03,32.07
2026-07-18 13:20,17.69,18.84,21.01,27.04,32.01
2026-07-18 13:40,17.73,18.87,20.92,27.02,31.99
2026-07-18 14:00,17.67,18.83,20.94,26.99,32.00
2026-07-18 14:20,17.68,18.85,20.97,27.05,31.92
2026-07-18 14:40,17.62,18.87,20.97,26.98,32.02
2026-07-18 15:00,17.71,18.87,20.85,27.00,32.05
2026-07-18 15:20,17.69,18.85,20.90,26.97,31.97
2026-07-18 15:40,17.68,18.88,20.82,26.97,32.04
2026-07-18 16:00,17.66,18.84,20.85,26.98,31.92
2026-07-18 16:20,17.72,18.87,20.85,26.93,32.02
2026-07-18 16:40,17.68,18.85,20.82,26.98,32.02
2026-07-18 17:00,17.66,18.89,20.82,26.97,32.02
2026-07-18 17:20,17.66,18.77,20.79,26.98,31.98
2026-07-18 17:40,17.64,18.89,20.74,26.92,32.01
2026-07-18 18:00,17.70,18.90,20.81,26.94,32.00
2026-07-18 18:20,17.65,18.81,20.79,26.94,31.97
2026-07-18 18:40,17.69,18.84,20.82,26.90,31.98
2026-07-18 19:00,17.67,18.84,20.89,26.96,32.05
2026-07-18 19:20,17.61,18.85,20.86,26.98,32.03
2026-07-18 19:40,17.64,18.87,20.76,26.93,32.03
2026-07-18 20:00,17.64,18.93,20.87,26.88,32.02
2026-07-18 20:20,17.63,18.67,20.77,26.96,32.03
2026-07-18 20:40,17.67,18.82,20.81,26.90,32.06
2026-07-18 21:00,17.64,18.85,20.86,26.99,32.04
2026-07-18 21:20,17.66,18.78,20.81,26.91,32.00
2026-07-18 21:40,17.67,18.86,20.81,26.93,31.99
2026-07-18 22:00,17.71,18.84,20.73,26.96,31.99
2026-07-18 22:20,17.71,18.81,20.86,26.96,32.01
2026-07-18 22:40,17.57,18.82,20.78,27.00,31.96
2026-07-18 23:00,17.75,18.77,20.82,26.97,31.93
2026-07-18 23:20,17.62,18.83,20.85,26.95,32.06
2026-07-18 23:40,17.62,18.81,20.78,27.01,32.04
2026-07-19 00:00,17.68,18.85,20.82,26.89,32.00
2026-07-19 00:20,17.63,18.89,20.83,26.89,31.94
2026-07-19 00:40,17.63,18.89,20.79,26.96,32.01
2026-07-19 01:00,17.65,18.91,20.87,26.91,32.01
2026-07-19 01:20,17.62,18.86,20.84,26.90,31.97
2026-07-19 01:40,17.63,18.76,20.77,27.00,32.04
2026-07-19 02:00,17.68,18.84,20.81,26.88,32.01
2026-07-19 02:20,17.66,18.83,20.80,26.96,32.01
2026-07-19 02:40,17.63,18.77,20.83,26.96,31.98
2026-07-19 03:00,17.67,18.78,20.83,26.89,32.03
2026-07-19 03:20,17.63,18.93,20.88,26.88,32.00
2026-07-19 03:40,17.73,18.83,20.85,26.95,31.98
2026-07-19 04:00,17.66,18.86,20.80,26.92,32.02
2026-07-19 04:20,17.69,18.76,20.84,26.91,32.04
2026-07-19 04:40,17.69,18.80,20.80,26.95,31.99
2026-07-19 05:00,17.54,18.84,20.76,26.92,32.02
2026-07-19 05:20,17.69,18.85,20.74,26.95,31.95
2026-07-19 05:40,17.63,18.79,20.84,26.97,32.01
2026-07-19 06:00,17.64,18.88,20.78,26.97,31.91
2026-07-19 06:20,17.66,18.83,20.82,26.96,32.00
2026-07-19 06:40,17.68,18.82,20.84,27.06,32.01
2026-07-19 07:00,17.76,18.84,20.75,26.94,31.97
2026-07-19 07:20,17.70,18.89,20.79,26.94,32.03
2026-07-19 07:40,17.67,18.89,20.82,26.95,31.98
2026-07-19 08:00,17.65,18.80,20.79,26.97,32.03
2026-07-19 08:20,17.67,18.86,20.72,26.90,31.97
2026-07-19 08:40,17.62,18.87,20.79,26.88,31.98
2026-07-19 09:00,17.66,18.82,20.74,26.86,31.96
2026-07-19 09:20,17.67,18.77,20.73,26.91,32.00
2026-07-19 09:40,17.62,18.83,20.76,26.91,32.00
2026-07-19 10:00,17.55,18.87,20.78,26.86,31.94
2026-07-19 10:20,17.65,18.87,20.70,26.96,32.04
2026-07-19 10:40,17.71,18.81,20.77,26.94,32.06
2026-07-19 11:00,17.59,18.88,20.71,26.87,32.02
2026-07-19 11:20,17.68,18.83,20.83,26.84,32.04
2026-07-19 11:40,17.69,18.78,20.72,26.90,31.99
2026-07-19 12:00,17.66,18.81,20.73,26.89,32.01
2026-07-19 12:20,17.63,18.86,20.71,26.87,31.98
2026-07-19 12:40,17.70,18.87,20.56,26.79,31.97
2026-07-19 13:00,17.62,18.82,20.70,26.78,32.03
2026-07-19 13:20,17.64,18.76,20.64,26.83,32.07
2026-07-19 13:40,17.67,18.83,20.66,26.75,32.05
2026-07-19 14:00,17.65,18.79,20.69,26.80,31.97
2026-07-19 14:20,17.74,18.86,20.73,26.83,32.00
2026-07-19 14:40,17.60,18.74,20.67,26.76,32.02
2026-07-19 15:00,17.62,18.76,20.63,26.69,32.06
2026-07-19 15:20,17.56,18.76,20.65,26.75,32.05
2026-07-19 15:40,17.60,18.78,20.62,26.75,32.01
2026-07-19 16:00,17.58,18.86,20.68,26.75,31.96
2026-07-19 16:20,17.61,18.69,20.62,26.71,32.01
2026-07-19 16:40,17.58,18.77,20.56,26.66,31.95
2026-07-19 17:00,17.63,18.74,20.61,26.78,31.98
2026-07-19 17:20,17.66,18.76,20.60,26.74,31.97
2026-07-19 17:40,17.61,18.78,20.51,26.77,32.00
2026-07-19 18:00,17.71,18.69,20.57,26.71,32.02
2026-07-19 18:20,17.68,18.75,20.51,26.75,32.07
2026-07-19 18:40,17.63,18.70,20.59,26.77,32.03
2026-07-19 19:00,17.67,18.77,20.57,26.65,31.99
2026-07-19 19:20,17.62,18.63,20.54,26.71,31.98
2026-07-19 19:40,17.56,18.70,20.59,26.66,32.01
2026-07-19 20:00,17.61,18.73,20.54,26.69,32.02
2026-07-19 20:20,17.59,18.73,20.54,26.73,31.94
2026-07-19 20:40,17.66,18.79,20.57,26.74,31.98
2026-07-19 21:00,17.64,18.75,20.57,26.71,32.06
2026-07-19 21:20,17.63,18.77,20.63,26.70,32.05
2026-07-19 21:40,17.62,18.74,20.59,26.72,31.99
2026-07-19 22:00,17.67,18.73,20.61,26.73,31.99
2026-07-19 22:20,17.63,18.73,20.61,26.69,31.91
2026-07-19 22:40,17.66,18.76,20.55,26.70,32.07
2026-07-19 23:00,17.61,18.77,20.52,26.68,32.02
2026-07-19 23:20,17.54,18.73,20.58,26.67,31.97
2026-07-19 23:40,17.55,18.67,20.51,26.71,31.92
2026-07-20 00:00,17.60,18.88,20.52,26.77,32.03
2026-07-20 00:20,17.67,18.75,20.62,26.64,32.00
2026-07-20 00:40,17.62,18.70,20.57,26.74,31.95
2026-07-20 01:00,17.63,18.79,20.56,26.72,32.00
2026-07-20 01:20,17.60,18.76,20.57,26.73,32.04
2026-07-20 01:40,17.55,18.75,20.63,26.62,32.03
2026-07-20 02:00,17.62,18.65,20.58,26.71,31.98
2026-07-20 02:20,17.67,18.73,20.58,26.73,31.99
2026-07-20 02:40,17.64,18.77,20.49,26.74,32.05
2026-07-20 03:00,17.49,18.76,20.59,26.65,32.03
2026-07-20 03:20,17.65,18.78,20.58,26.77,32.06
2026-07-20 03:40,17.66,18.76,20.51,26.63,32.01
2026-07-20 04:00,17.62,18.74,20.57,26.73,32.02
2026-07-20 04:20,17.64,18.72,20.66,26.73,32.04
2026-07-20 04:40,17.57,18.79,20.61,26.81,31.95
2026-07-20 05:00,17.59,18.73,20.58,26.74,32.04
2026-07-20 05:20,17.69,18.74,20.56,26.72,32.02
2026-07-20 05:40,17.60,18.67,20.58,26.73,32.01
2026-07-20 06:00,17.59,18.66,20.57,26.67,31.96
2026-07-20 06:20,17.65,18.72,20.60,26.64,32.00
2026-07-20 06:40,17.58,18.77,20.56,26.71,32.03
2026-07-20 07:00,17.63,18.76,20.51,26.75,31.98
2026-07-20 07:20,17.66,18.81,20.57,26.65,31.98
2026-07-20 07:40,17.62,18.71,20.62,26.74,31.97
2026-07-20 08:00,17.65,18.85,20.61,26.73,32.04
2026-07-20 08:20,17.60,18.76,20.57,26.74,32.02
2026-07-20 08:40,17.68,18.72,20.57,26.71,32.03
2026-07-20 09:00,17.62,18.70,20.63,26.66,32.05
2026-07-20 09:20,17.56,18.80,20.52,26.70,31.96
2026-07-20 09:40,17.62,18.71,20.55,26.72,31.99
2026-07-20 10:00,17.55,18.75,20.59,26.65,31.96
2026-07-20 10:20,17.61,18.74,20.49,26.64,31.97
2026-07-20 10:40,17.67,18.74,20.54,26.70,31.86
2026-07-20 11:00,17.63,18.68,20.55,26.67,31.99
2026-07-20 11:20,17.54,18.72,20.53,26.61,32.00
2026-07-20 11:40,17.67,18.77,20.54,26.63,31.97
2026-07-20 12:00,17.60,18.70,20.49,26.58,32.02
2026-07-20 12:20,17.61,18.70,20.45,26.64,32.00
2026-07-20 12:40,17.63,18.68,20.45,26.58,32.09
2026-07-20 13:00,17.58,18.72,20.43,26.64,32.05
2026-07-20 13:20,17.61,18.67,20.51,26.59,31.93
2026-07-20 13:40,17.61,18.74,20.45,26.60,31.96
2026-07-20 14:00,17.62,18.76,20.51,26.55,31.94
2026-07-20 14:20,17.57,18.73,20.37,26.61,31.97
2026-07-20 14:40,17.58,18.79,20.40,26.60,31.93
2026-07-20 15:00,17.58,18.66,20.42,26.51,32.02
2026-07-20 15:20,17.55,18.76,20.40,26.58,32.03
2026-07-20 15:40,17.53,18.79,20.47,26.48,31.98
2026-07-20 16:00,17.54,18.74,20.37,26.46,31.99
2026-07-20 16:20,17.53,18.66,20.42,26.52,32.02
2026-07-20 16:40,17.61,18.68,20.41,26.55,32.04
2026-07-20 17:00,17.59,18.73,20.37,26.52,31.99
2026-07-20 17:20,17.54,18.70,20.41,26.51,32.06
2026-07-20 17:40,17.66,18.72,20.41,26.43,31.97
2026-07-20 18:00,17.58,18.71,20.37,26.54,31.99
2026-07-20 18:20,17.56,18.71,20.34,26.54,31.99
2026-07-20 18:40,17.54,18.68,20.42,26.48,31.99
2026-07-20 19:00,17.66,18.73,20.39,26.48,32.00
2026-07-20 19:20,17.61,18.66,20.37,26.48,32.04
2026-07-20 19:40,17.53,18.71,20.44,26.48,32.00
2026-07-20 20:00,17.62,18.68,20.35,26.49,31.96
2026-07-20 20:20,17.62,18.70,20.37,26.52,31.96
2026-07-20 20:40,17.58,18.67,20.35,26.54,31.99
2026-07-20 21:00,17.60,18.70,20.39,26.40,31.98
2026-07-20 21:20,17.65,18.69,20.31,26.51,32.07
2026-07-20 21:40,17.61,18.68,20.29,26.49,31.95
2026-07-20 22:00,17.57,18.74,20.31,26.52,31.94
2026-07-20 22:20,17.51,18.68,20.46,26.49,31.99
2026-07-20 22:40,17.59,18.74,20.40,26.51,32.03
2026-07-20 23:00,17.60,18.67,20.34,26.45,32.02
2026-07-20 23:20,17.61,18.79,20.36,26.58,31.99
2026-07-20 23:40,17.63,18.69,20.37,26.61,32.00
2026-07-21 00:00,17.53,18.66,20.37,26.45,31.98
2026-07-21 00:20,17.56,18.71,20.37,26.45,32.05
2026-07-21 00:40,17.59,18.70,20.40,26.48,32.04
2026-07-21 01:00,17.56,18.78,20.39,26.48,32.00
2026-07-21 01:20,17.59,18.65,20.47,26.43,32.07
2026-07-21 01:40,17.62,18.72,20.39,26.45,32.10
2026-07-21 02:00,17.50,18.72,20.40,26.50,31.98
2026-07-21 02:20,17.55,18.69,20.41,26.45,32.04
2026-07-21 02:40,17.63,18.64,20.42,26.56,31.96
2026-07-21 03:00,17.62,18.69,20.40,26.46,32.05
2026-07-21 03:20,17.50,18.68,20.40,26.47,32.01
2026-07-21 03:40,17.59,18.71,20.41,26.51,32.07
2026-07-21 04:00,17.47,18.73,20.40,26.45,32.02
2026-07-21 04:20,17.62,18.69,20.36,26.48,32.03
2026-07-21 04:40,17.55,18.70,20.40,26.45,31.95
2026-07-21 05:00,17.57,18.70,20.31,26.44,32.00
2026-07-21 05:20,17.62,18.74,20.31,26.48,31.98
2026-07-21 05:40,17.60,18.65,20.38,26.46,32.06
2026-07-21 06:00,17.55,18.65,20.33,26.43,32.03
2026-07-21 06:20,17.54,18.63,20.44,26.54,31.98
2026-07-21 06:40,17.57,18.68,20.37,26.48,31.99
2026-07-21 07:00,17.53,18.69,20.36,26.51,32.04
2026-07-21 07:20,17.56,18.69,20.44,26.50,32.02
2026-07-21 07:40,17.51,18.63,20.34,26.48,32.09
2026-07-21 08:00,17.59,18.71,20.41,26.43,32.06
2026-07-21 08:20,17.57,18.66,20.37,26.48,32.06
2026-07-21 08:40,17.57,18.62,20.36,26.46,31.95
2026-07-21 09:00,17.51,18.68,20.40,26.48,32.05
2026-07-21 09:20,17.50,18.74,20.39,26.50,31.91
2026-07-21 09:40,17.65,18.67,20.35,26.48,31.96
2026-07-21 10:00,17.58,18.74,20.28,26.41,31.98
2026-07-21 10:20,17.54,18.68,20.30,26.39,31.99
2026-07-21 10:40,17.58,18.68,20.39,26.40,32.10
2026-07-21 11:00,17.57,18.63,20.35,26.39,32.03
2026-07-21 11:20,17.54,18.72,20.34,26.26,31.93
2026-07-21 11:40,17.58,18.67,20.35,26.42,31.98
2026-07-21 12:00,17.60,18.63,20.30,26.35,31.97
2026-07-21 12:20,17.55,18.69,20.34,26.40,32.00
2026-07-21 12:40,17.51,18.64,20.32,26.33,32.00
2026-07-21 13:00,17.54,18.60,20.30,26.42,31.97
2026-07-21 13:20,17.49,18.74,20.27,26.31,31.97
2026-07-21 13:40,17.55,18.64,20.28,26.31,32.01
2026-07-21 14:00,17.50,18.60,20.34,26.30,31.95
2026-07-21 14:20,17.54,18.65,20.26,26.31,31.93
2026-07-21 14:40,17.60,18.69,20.30,26.30,32.02
2026-07-21 15:00,17.54,18.73,20.26,26.36,31.98
2026-07-21 15:20,17.58,18.69,20.26,26.31,31.99
2026-07-21 15:40,17.54,18.66,20.35,26.27,32.05
2026-07-21 16:00,17.54,18.60,20.28,26.37,32.05
2026-07-21 16:20,17.61,18.67,20.23,26.26,32.07
2026-07-21 16:40,17.52,18.66,20.24,26.31,31.99
2026-07-21 17:00,17.49,18.71,20.25,26.33,31.96
2026-07-21 17:20,17.54,18.72,20.26,26.29,32.07
2026-07-21 17:40,17.51,18.65,20.17,26.22,31.99
2026-07-21 18:00,17.55,18.60,20.20,26.22,32.00
2026-07-21 18:20,17.62,18.65,20.19,26.27,32.01
2026-07-21 18:40,17.57,18.63,20.16,26.27,32.02
2026-07-21 19:00,17.52,18.57,20.18,26.37,32.05
2026-07-21 19:20,17.50,18.64,20.23,26.21,32.03
2026-07-21 19:40,17.55,18.62,20.21,26.29,31.98
2026-07-21 20:00,17.62,18.70,20.25,26.28,31.97
2026-07-21 20:20,17.50,18.62,20.27,26.28,31.99
2026-07-21 20:40,17.56,18.63,20.20,26.29,32.00
2026-07-21 21:00,17.59,18.59,20.20,26.21,31.95
2026-07-21 21:20,17.56,18.68,20.26,26.23,31.96
2026-07-21 21:40,17.55,18.53,20.23,26.26,31.98
2026-07-21 22:00,17.56,18.68,20.20,26.24,32.10
2026-07-21 22:20,17.57,18.60,20.24,26.27,32.05
2026-07-21 22:40,17.61,18.70,20.24,26.21,32.05
2026-07-21 23:00,17.57,18.62,20.26,26.17,32.02
2026-07-21 23:20,17.55,18.66,20.16,26.24,32.01
2026-07-21 23:40,17.52,18.62,20.26,26.29,32.04
2026-07-22 00:00,17.55,18.63,20.25,26.26,31.96
2026-07-22 00:20,17.60,18.70,20.28,26.21,32.00
2026-07-22 00:40,17.59,18.68,20.21,26.27,32.09
2026-07-22 01:00,17.52,18.68,20.19,26.21,32.04
2026-07-22 01:20,17.55,18.61,20.23,26.24,32.01
2026-07-22 01:40,17.54,18.65,20.31,26.29,32.00
2026-07-22 02:00,17.57,18.60,20.23,26.24,32.02
2026-07-22 02:20,17.57,18.62,20.27,26.15,32.02
2026-07-22 02:40,17.53,18.66,20.25,26.28,31.87
2026-07-22 03:00,17.46,18.59,20.22,26.27,31.93
2026-07-22 03:20,19.20,18.61,20.22,26.25,31.94
2026-07-22 03:40,20.86,18.69,20.20,26.31,31.99
2026-07-22 04:00,22.52,18.67,20.22,26.26,32.09
2026-07-22 04:20,24.18,18.64,20.19,26.15,32.02
2026-07-22 04:40,25.90,18.57,20.21,26.35,31.94
2026-07-22 05:00,27.56,18.65,20.27,26.20,32.03
2026-07-22 05:20,29.16,18.68,20.26,26.25,32.02
2026-07-22 05:40,30.77,18.64,20.14,26.21,32.01
2026-07-22 06:00,31.90,18.65,20.23,26.29,31.92
2026-07-22 06:20,32.79,18.70,20.30,26.24,32.01
2026-07-22 06:40,33.26,18.58,20.23,26.28,32.07
2026-07-22 07:00,33.56,18.63,20.23,26.19,31.99
2026-07-22 07:20,33.79,18.69,20.20,26.26,32.00
2026-07-22 07:40,33.87,18.62,20.19,26.29,31.96
2026-07-22 08:00,33.91,18.63,20.10,26.30,31.98
2026-07-22 08:20,33.85,18.64,20.18,26.23,32.01
2026-07-22 08:40,33.88,18.66,20.16,26.16,32.02
2026-07-22 09:00,33.91,18.89,20.21,26.25,32.00
2026-07-22 09:20,33.98,19.30,20.17,26.16,31.98
2026-07-22 09:40,33.94,20.13,20.21,26.20,32.04
2026-07-22 10:00,33.92,21.21,20.20,26.15,31.98
2026-07-22 10:20,33.93,22.53,20.20,26.19,32.01
2026-07-22 10:40,33.92,23.88,20.22,26.22,31.95
2026-07-22 11:00,33.93,25.37,20.14,26.22,31.98
2026-07-22 11:20,32.26,26.90,20.20,26.08,31.95
2026-07-22 11:40,31.24,28.50,20.15,26.11,31.97
2026-07-22 12:00,30.63,29.77,20.22,26.15,32.01
2026-07-22 12:20,30.12,30.73,20.15,26.10,32.03
2026-07-22 12:40,29.71,31.07,20.18,26.15,32.03
2026-07-22 13:00,29.49,31.40,20.20,26.15,32.02
2026-07-22 13:20,29.16,31.52,20.17,26.15,32.03
2026-07-22 13:40,28.93,31.46,20.15,26.07,32.00
2026-07-22 14:00,28.90,31.37,20.10,26.06,31.98
2026-07-22 14:20,28.67,31.23,20.13,26.16,31.99
2026-07-22 14:40,28.56,31.22,20.07,26.08,32.02
2026-07-22 15:00,28.40,31.01,20.10,26.09,32.03
2026-07-22 15:20,28.33,30.95,20.11,26.10,32.00
2026-07-22 15:40,28.25,30.70,20.19,26.06,31.96
2026-07-22 16:00,28.20,30.61,20.14,26.07,31.98
2026-07-22 16:20,28.06,30.43,20.12,26.12,32.03
2026-07-22 16:40,27.96,30.33,20.07,26.08,31.98
2026-07-22 17:00,27.94,30.20,20.19,26.01,32.00
2026-07-22 17:20,27.90,30.18,20.05,26.00,32.02
2026-07-22 17:40,27.81,30.08,20.12,26.08,32.04
2026-07-22 18:00,27.88,30.00,20.07,26.08,31.97
2026-07-22 18:20,27.82,29.97,20.13,26.08,31.99
2026-07-22 18:40,27.82,29.81,20.03,26.01,31.97
2026-07-22 19:00,27.76,29.79,20.09,26.10,32.01
2026-07-22 19:20,27.70,29.76,20.15,26.08,32.04
2026-07-22 19:40,27.81,29.65,20.11,26.07,32.05
2026-07-22 20:00,27.76,29.59,20.11,26.00,32.00
2026-07-22 20:20,27.65,29.57,20.15,26.02,31.97
2026-07-22 20:40,27.72,29.44,20.12,26.02,32.05
2026-07-22 21:00,27.72,29.43,20.11,25.99,31.98
2026-07-22 21:20,27.69,29.43,20.10,26.04,32.04
2026-07-22 21:40,27.74,29.36,20.11,25.99,31.94
2026-07-22 22:00,27.69,29.37,20.10,25.97,32.00
2026-07-22 22:20,27.62,29.43,20.09,25.97,31.97
2026-07-22 22:40,27.64,29.30,20.12,26.00,32.00
2026-07-22 23:00,27.72,29.22,20.10,26.02,31.99
2026-07-22 23:20,27.66,29.35,20.13,26.06,32.04
2026-07-22 23:40,27.63,29.19,20.09,26.03,32.04
2026-07-23 00:00,27.69,29.11,20.16,26.03,32.01
2026-07-23 00:20,27.64,29.22,20.08,25.98,32.08
2026-07-23 00:40,27.55,29.17,20.20,26.11,32.02
2026-07-23 01:00,27.65,29.19,20.11,26.09,31.98
2026-07-23 01:20,27.59,29.02,20.11,25.99,31.99
2026-07-23 01:40,27.56,29.02,20.04,25.94,32.02
2026-07-23 02:00,27.61,29.05,20.06,26.05,32.05
2026-07-23 02:20,27.59,29.02,20.11,26.02,32.02
2026-07-23 02:40,27.56,29.04,20.09,26.01,31.97
2026-07-23 03:00,27.56,28.96,20.05,26.05,31.97
2026-07-23 03:20,27.65,29.03,20.09,25.97,32.00
2026-07-23 03:40,27.56,28.96,20.11,25.95,32.09
2026-07-23 04:00,27.54,28.97,20.11,25.95,32.00
2026-07-23 04:20,27.56,28.96,20.17,26.07,32.03
2026-07-23 04:40,27.53,28.93,20.04,25.99,32.00
2026-07-23 05:00,27.58,28.87,20.10,25.99,31.96
2026-07-23 05:20,27.53,28.98,20.11,25.94,31.93
2026-07-23 05:40,27.53,28.92,20.07,26.03,32.00
2026-07-23 06:00,27.51,28.98,20.17,25.95,32.05
2026-07-23 06:20,27.54,28.82,20.07,26.06,31.99
2026-07-23 06:40,27.53,28.83,20.10,26.06,31.98
2026-07-23 07:00,27.55,28.85,20.08,25.99,32.00
2026-07-23 07:20,27.56,28.83,20.08,25.99,31.97
2026-07-23 07:40,27.53,28.80,20.11,26.02,31.90
2026-07-23 08:00,27.46,28.71,20.11,26.04,31.96
2026-07-23 08:20,27.46,28.83,20.08,26.11,31.92
2026-07-23 08:40,27.38,28.74,20.09,26.00,32.02
2026-07-23 09:00,27.40,28.74,20.07,26.03,31.98
2026-07-23 09:20,27.37,28.67,20.07,25.98,31.95
2026-07-23 09:40,27.35,28.62,20.09,25.95,32.02
2026-07-23 10:00,27.44,28.62,20.14,25.97,32.04
2026-07-23 10:20,27.36,28.63,20.03,26.00,32.00
2026-07-23 10:40,27.32,28.65,20.04,25.98,32.03
2026-07-23 11:00,27.24,28.52,20.02,25.98,32.00
2026-07-23 11:20,27.24,28.55,20.04,25.95,31.95
2026-07-23 11:40,27.11,28.45,20.03,25.92,32.04
2026-07-23 12:00,27.20,28.47,20.05,25.90,32.02
2026-07-23 12:20,27.12,28.43,19.99,25.93,32.06
2026-07-23 12:40,27.07,28.35,20.11,25.90,32.02
2026-07-23 13:00,27.04,28.36,20.06,25.85,32.01
2026-07-23 13:20,27.01,28.36,20.07,25.89,31.98
2026-07-23 13:40,26.98,28.29,20.06,25.94,31.97
2026-07-23 14:00,26.95,28.31,20.03,25.86,32.00
2026-07-23 14:20,26.86,28.25,20.00,25.91,32.00
2026-07-23 14:40,26.79,28.30,20.02,25.86,32.03
2026-07-23 15:00,26.83,28.20,20.07,25.86,32.02
2026-07-23 15:20,26.81,28.12,20.01,25.84,32.01
2026-07-23 15:40,26.75,28.13,19.99,25.87,32.00
2026-07-23 16:00,26.73,28.08,20.04,25.82,31.94
2026-07-23 16:20,26.75,28.07,19.99,25.88,32.03
2026-07-23 16:40,26.68,28.04,20.00,25.87,32.03
2026-07-23 17:00,26.61,28.11,19.94,25.81,32.03
2026-07-23 17:20,26.59,28.07,20.02,25.84,32.04
2026-07-23 17:40,26.61,28.04,19.95,25.92,31.98
2026-07-23 18:00,26.59,28.03,20.06,25.81,32.08
2026-07-23 18:20,26.57,28.03,20.05,25.81,32.00
2026-07-23 18:40,26.58,28.05,20.04,25.79,31.99
2026-07-23 19:00,26.57,27.99,19.98,25.75,31.99
2026-07-23 19:20,26.58,28.03,20.06,25.82,32.02
2026-07-23 19:40,26.53,28.03,20.02,25.84,32.02
2026-07-23 20:00,26.56,28.03,19.96,25.80,32.01
2026-07-23 20:20,26.60,27.99,19.98,25.71,32.00
2026-07-23 20:40,26.57,28.00,19.99,25.80,31.97
2026-07-23 21:00,26.60,27.99,20.00,25.80,31.99
2026-07-23 21:20,26.59,28.07,20.00,25.84,31.95
2026-07-23 21:40,26.55,27.99,19.99,25.76,32.01
2026-07-23 22:00,26.60,27.99,19.97,25.73,31.97
2026-07-23 22:20,26.51,27.95,19.94,25.81,31.99
2026-07-23 22:40,26.54,27.98,20.01,25.80,31.90
2026-07-23 23:00,26.52,28.01,19.95,25.86,31.99
2026-07-23 23:20,26.63,28.03,19.97,25.76,31.98
2026-07-23 23:40,26.47,28.03,20.04,25.77,32.09
2026-07-24 00:00,26.44,27.95,19.95,25.86,32.04
2026-07-24 00:20,26.56,27.94,20.00,25.83,31.97
2026-07-24 00:40,26.54,27.97,20.01,25.79,32.04
2026-07-24 01:00,26.48,27.95,19.98,25.76,31.98
2026-07-24 01:20,26.53,28.05,20.07,25.74,32.02
2026-07-24 01:40,26.55,27.96,19.98,25.82,32.01
2026-07-24 02:00,26.53,28.02,19.96,25.78,32.04
2026-07-24 02:20,26.53,27.98,19.96,25.78,31.92
2026-07-24 02:40,26.58,27.94,19.99,25.84,32.00
2026-07-24 03:00,26.53,28.02,20.00,25.79,32.00
2026-07-24 03:20,26.59,27.96,20.05,25.79,31.98
2026-07-24 03:40,26.50,28.03,20.07,25.80,32.00
2026-07-24 04:00,26.51,27.98,20.09,25.77,32.01
2026-07-24 04:20,26.56,28.01,19.95,25.76,32.06
2026-07-24 04:40,26.59,28.03,20.04,25.87,32.02
2026-07-24 05:00,26.57,28.00,19.99,25.75,32.03
2026-07-24 05:20,26.57,27.94,19.93,25.82,32.03
2026-07-24 05:40,26.64,27.94,20.02,25.79,32.02
2026-07-24 06:00,26.55,28.00,19.93,25.83,32.03
2026-07-24 06:20,26.46,28.05,19.96,25.82,32.02
2026-07-24 06:40,26.50,27.91,20.01,25.82,32.00
2026-07-24 07:00,26.56,27.97,20.06,25.81,32.02
2026-07-24 07:20,26.55,27.93,20.06,25.86,32.01
2026-07-24 07:40,26.53,27.97,20.00,25.76,32.03
2026-07-24 08:00,26.48,27.90,19.93,25.80,32.01
2026-07-24 08:20,26.37,27.91,20.02,25.73,31.96
2026-07-24 08:40,26.42,27.90,20.02,25.75,31.96
2026-07-24 09:00,26.43,27.84,19.97,25.81,32.00
2026-07-24 09:20,26.41,27.87,20.01,25.72,31.98
2026-07-24 09:40,26.32,27.81,19.95,25.69,31.99
2026-07-24 10:00,26.28,27.80,19.92,25.74,32.04
2026-07-24 10:20,26.26,27.71,19.88,25.73,31.95
2026-07-24 10:40,26.21,27.72,20.02,25.70,31.99
2026-07-24 11:00,26.21,27.71,19.94,25.71,32.01
2026-07-24 11:20,26.21,27.71,19.88,25.76,32.02
2026-07-24 11:40,26.13,27.69,19.97,25.71,31.97
2026-07-24 12:00,25.99,27.63,20.06,25.72,31.98
2026-07-24 12:20,26.09,27.51,19.95,25.67,32.02
2026-07-24 12:40,25.98,27.50,19.92,25.70,32.03
2026-07-24 13:00,25.94,27.52,19.94,25.64,32.02
2026-07-24 13:20,25.83,27.44,19.94,25.68,31.91
2026-07-24 13:40,25.86,27.46,19.95,25.62,31.99
2026-07-24 14:00,25.75,27.43,19.91,25.62,32.09
2026-07-24 14:20,25.75,27.31,19.94,25.67,32.04
2026-07-24 14:40,25.70,27.31,19.98,25.66,31.94
2026-07-24 15:00,25.64,27.34,19.90,25.58,32.08
2026-07-24 15:20,25.68,27.20,19.95,25.69,31.98
2026-07-24 15:40,25.57,27.26,19.90,25.57,32.03
2026-07-24 16:00,25.63,27.27,19.90,25.62,31.97
2026-07-24 16:20,25.45,27.16,19.90,25.54,32.01
2026-07-24 16:40,25.55,27.15,19.91,25.59,31.94
2026-07-24 17:00,25.49,27.19,19.89,25.56,32.00
2026-07-24 17:20,25.44,27.23,19.92,25.60,31.98
2026-07-24 17:40,25.45,27.14,19.88,25.65,32.06
2026-07-24 18:00,25.44,27.12,19.90,25.54,31.97
2026-07-24 18:20,25.44,27.14,19.99,25.59,31.91
2026-07-24 18:40,25.31,27.12,19.91,25.51,31.99
2026-07-24 19:00,25.41,27.12,19.86,25.57,31.99
2026-07-24 19:20,25.39,27.05,19.89,25.57,31.96
2026-07-24 19:40,25.30,27.05,19.87,25.54,32.01
2026-07-24 20:00,25.25,27.02,19.89,25.47,32.03
2026-07-24 20:20,25.39,27.05,19.89,25.58,31.95
2026-07-24 20:40,25.37,27.03,19.87,25.51,31.96
2026-07-24 21:00,25.30,27.11,19.87,25.57,31.97
2026-07-24 21:20,25.38,27.02,19.93,25.51,31.98
2026-07-24 21:40,25.34,26.94,19.86,25.49,32.06
2026-07-24 22:00,25.35,27.06,19.97,25.58,31.96
2026-07-24 22:20,25.35,27.01,19.88,25.52,32.01
2026-07-24 22:40,25.37,27.00,19.88,25.50,31.98
2026-07-24 23:00,25.33,27.01,19.86,25.59,32.02
2026-07-24 23:20,25.39,27.05,19.94,25.58,32.01
2026-07-24 23:40,25.31,27.05,19.90,25.48,31.98
2026-07-25 00:00,25.36,27.04,19.91,25.52,31.98
2026-07-25 00:20,25.32,27.03,19.90,25.54,31.95
2026-07-25 00:40,25.40,27.03,19.90,25.53,31.98
2026-07-25 01:00,25.32,27.08,19.94,25.52,31.98
2026-07-25 01:20,25.37,27.05,19.89,25.52,32.03
2026-07-25 01:40,25.33,27.04,19.90,25.51,31.97
2026-07-25 02:00,25.41,27.01,19.88,25.54,31.97
2026-07-25 02:20,25.38,27.03,19.86,25.53,32.05
2026-07-25 02:40,25.42,27.08,19.91,25.60,31.93
2026-07-25 03:00,25.36,27.03,19.87,25.57,32.00
2026-07-25 03:20,25.41,27.11,19.98,25.57,31.96
2026-07-25 03:40,25.34,27.09,19.93,25.55,31.99
2026-07-25 04:00,25.35,26.99,19.90,25.61,32.03
2026-07-25 04:20,25.38,27.05,19.96,25.51,32.02
2026-07-25 04:40,25.42,27.06,19.91,25.59,32.01
2026-07-25 05:00,25.40,27.06,19.90,25.52,31.96
2026-07-25 05:20,25.32,27.05,19.89,25.59,31.93
2026-07-25 05:40,25.36,27.08,19.93,25.56,31.98
2026-07-25 06:00,25.36,27.06,19.87,25.50,31.95
2026-07-25 06:20,25.33,27.04,19.89,25.57,32.07
2026-07-25 06:40,25.36,27.00,19.88,25.52,32.03
2026-07-25 07:00,25.29,27.07,19.83,25.48,32.00
2026-07-25 07:20,25.34,27.04,19.91,25.55,32.03
2026-07-25 07:40,25.37,27.07,19.90,25.48,32.00
2026-07-25 08:00,25.29,27.00,19.90,25.58,32.06
2026-07-25 08:20,25.29,26.93,19.91,25.51,32.00
2026-07-25 08:40,25.24,26.98,19.87,25.53,32.02
2026-07-25 09:00,25.20,27.04,19.88,25.43,32.02
2026-07-25 09:20,25.21,26.91,19.88,25.38,32.01
2026-07-25 09:40,25.18,26.92,19.92,25.55,31.92
2026-07-25 10:00,25.06,26.84,19.92,25.51,32.05
2026-07-25 10:20,25.14,26.87,19.91,25.42,32.02
2026-07-25 10:40,25.12,26.84,19.90,25.48,32.01
2026-07-25 11:00,25.07,26.76,19.88,25.50,31.99
2026-07-25 11:20,25.02,26.83,19.80,25.45,32.02
2026-07-25 11:40,25.02,26.68,19.94,25.48,32.00
2026-07-25 12:00,24.93,26.76,19.87,25.45,32.02
2026-07-25 12:20,24.93,26.67,19.88,25.48,31.99
2026-07-25 12:40,24.83,26.66,19.88,25.47,32.04
2026-07-25 13:00,24.76,26.64,19.81,25.41,31.94
2026-07-25 13:20,24.77,26.64,19.86,25.46,31.98
2026-07-25 13:40,24.80,26.58,19.86,25.44,32.09
2026-07-25 14:00,24.82,26.56,19.86,25.36,32.01
2026-07-25 14:20,24.69,26.56,19.87,25.41,31.92
2026-07-25 14:40,24.62,26.46,19.87,25.30,32.02
2026-07-25 15:00,24.62,26.49,19.76,25.36,31.96
2026-07-25 15:20,24.52,26.34,19.87,25.44,31.94
2026-07-25 15:40,24.57,26.39,19.83,25.42,32.00
2026-07-25 16:00,24.53,26.43,19.79,25.37,31.98
2026-07-25 16:20,24.51,26.32,19.81,25.23,32.00
2026-07-25 16:40,24.43,26.32,19.77,25.30,32.02
2026-07-25 17:00,24.39,26.36,19.80,25.37,32.00
2026-07-25 17:20,24.35,26.36,19.82,25.30,32.02
2026-07-25 17:40,24.34,26.27,19.88,25.36,32.01
2026-07-25 18:00,24.45,26.33,19.86,25.31,32.02
2026-07-25 18:20,24.41,26.31,19.83,25.36,31.97
2026-07-25 18:40,24.32,26.15,19.78,25.30,32.05
2026-07-25 19:00,24.27,26.23,19.83,25.33,32.03
2026-07-25 19:20,24.35,26.27,19.80,25.35,32.02
2026-07-25 19:40,24.41,26.19,19.80,25.38,31.95
2026-07-25 20:00,24.34,26.22,19.87,25.29,31.99
2026-07-25 20:20,24.29,26.14,19.82,25.33,32.00
2026-07-25 20:40,24.31,26.26,19.84,25.35,32.02
2026-07-25 21:00,24.29,26.24,19.77,25.31,31.92
2026-07-25 21:20,24.29,26.23,19.84,25.37,31.98
2026-07-25 21:40,24.30,26.25,19.82,25.34,32.05
2026-07-25 22:00,24.31,26.32,19.77,25.41,32.00
2026-07-25 22:20,24.31,26.29,19.83,25.28,31.99
2026-07-25 22:40,24.32,26.16,19.81,25.25,32.06
2026-07-25 23:00,24.26,26.24,19.77,25.33,32.08
2026-07-25 23:20,24.38,26.14,19.76,25.30,31.98
2026-07-25 23:40,24.34,26.23,19.81,25.29,32.09
2026-07-26 00:00,24.28,26.22,19.81,25.21,31.94
2026-07-26 00:20,24.26,26.22,19.82,25.35,32.02
2026-07-26 00:40,24.37,26.21,19.79,25.31,32.04
2026-07-26 01:00,24.27,26.13,19.81,25.31,31.97
2026-07-26 01:20,24.24,26.29,19.87,25.27,32.02
2026-07-26 01:40,24.32,26.24,19.85,25.30,31.98
2026-07-26 02:00,24.29,26.25,19.83,25.30,31.98
2026-07-26 02:20,24.38,26.24,19.82,25.36,32.02
2026-07-26 02:40,24.29,26.15,19.78,25.40,32.04
2026-07-26 03:00,24.35,26.29,19.89,25.36,32.02
2026-07-26 03:20,24.30,26.25,19.82,25.29,31.99
2026-07-26 03:40,24.37,26.19,19.81,25.30,31.97
2026-07-26 04:00,24.29,26.23,19.84,25.26,31.94
2026-07-26 04:20,24.25,26.23,19.78,25.32,32.00
2026-07-26 04:40,24.29,26.19,19.88,25.26,32.02
2026-07-26 05:00,24.28,26.25,19.93,25.39,31.97
2026-07-26 05:20,24.34,26.24,19.90,25.31,32.03
2026-07-26 05:40,24.31,26.22,19.80,25.33,32.01
2026-07-26 06:00,24.25,26.19,19.81,25.33,32.02
2026-07-26 06:20,24.33,26.22,19.89,25.29,31.99
2026-07-26 06:40,24.33,26.23,19.85,25.31,32.01
2026-07-26 07:00,24.30,26.16,19.85,25.30,32.03
2026-07-26 07:20,24.32,26.25,19.78,25.29,32.00
2026-07-26 07:40,24.22,26.17,19.83,25.29,31.94
2026-07-26 08:00,24.30,26.21,19.79,25.28,32.06
2026-07-26 08:20,24.21,26.14,19.87,25.23,31.99
2026-07-26 08:40,24.18,26.15,19.79,25.33,32.00
2026-07-26 09:00,24.13,26.10,19.81,25.29,32.03
2026-07-26 09:20,24.15,26.04,19.88,25.29,31.97
2026-07-26 09:40,24.13,26.02,19.82,25.32,31.98
2026-07-26 10:00,24.05,26.02,19.77,25.29,32.04
2026-07-26 10:20,24.84,26.09,19.74,25.30,31.97
2026-07-26 10:40,25.58,26.02,19.82,25.27,31.99
2026-07-26 11:00,26.32,25.89,19.80,25.22,32.03
2026-07-26 11:20,27.04,26.02,19.70,25.25,32.01
2026-07-26 11:40,27.74,25.95,19.84,25.23,31.98
2026-07-26 12:00,28.46,25.90,19.80,25.22,31.99
2026-07-26 12:20,29.13,25.80,19.77,25.14,31.95
2026-07-26 12:40,29.74,25.80,19.84,25.15,31.93
2026-07-26 13:00,30.22,25.82,19.82,25.17,31.99
2026-07-26 13:20,29.87,25.86,19.76,25.21,31.98
2026-07-26 13:40,29.57,25.74,19.73,25.17,31.97
2026-07-26 14:00,29.20,25.72,19.78,25.11,32.08
2026-07-26 14:20,29.01,25.70,19.82,25.17,32.03
2026-07-26 14:40,28.92,25.63,19.78,25.17,31.95
2026-07-26 15:00,28.70,25.61,19.71,25.09,32.04
2026-07-26 15:20,28.60,25.55,19.72,25.15,32.00
2026-07-26 15:40,28.47,25.54,19.75,25.17,31.98
2026-07-26 16:00,28.40,25.50,19.73,25.17,32.03
2026-07-26 16:20,28.29,25.49,19.80,25.10,31.96
2026-07-26 16:40,28.20,25.50,19.83,25.05,31.96
2026-07-26 17:00,28.10,25.45,19.82,25.12,32.02
2026-07-26 17:20,28.02,25.46,19.79,25.08,31.99
2026-07-26 17:40,28.04,25.45,19.76,25.00,31.97
2026-07-26 18:00,27.94,25.32,19.82,25.09,32.01
2026-07-26 18:20,27.97,25.39,19.69,25.03,31.99
2026-07-26 18:40,27.84,25.36,19.76,25.03,32.01
2026-07-26 19:00,27.86,25.41,19.78,25.09,32.03
2026-07-26 19:20,27.88,25.32,19.78,24.99,32.04
2026-07-26 19:40,27.88,25.32,19.75,25.06,31.99
2026-07-26 20:00,27.83,25.33,19.75,25.08,32.04
2026-07-26 20:20,27.79,25.39,19.68,25.02,31.99
2026-07-26 20:40,27.78,25.41,19.74,25.04,32.06
2026-07-26 21:00,27.78,25.32,19.78,25.03,31.97
2026-07-26 21:20,27.72,25.38,19.78,25.07,32.01
2026-07-26 21:40,27.76,25.32,19.79,25.06,32.01
2026-07-26 22:00,27.68,25.41,19.75,25.02,31.92
2026-07-26 22:20,27.64,25.26,19.77,25.13,32.04
2026-07-26 22:40,27.59,25.44,19.80,25.07,31.95
2026-07-26 23:00,27.70,25.30,19.74,25.06,32.00
2026-07-26 23:20,27.60,25.33,19.78,25.05,31.98
2026-07-26 23:40,27.69,25.39,19.81,25.04,31.99
2026-07-27 00:00,27.73,25.36,19.74,25.03,32.05
2026-07-27 00:20,27.63,25.37,19.72,25.04,31.95
2026-07-27 00:40,27.68,25.34,19.80,25.08,32.05
2026-07-27 01:00,27.57,25.33,19.71,25.03,31.94
2026-07-27 01:20,27.69,25.36,19.72,25.11,32.00
2026-07-27 01:40,27.67,25.36,19.79,25.10,32.01
2026-07-27 02:00,27.67,25.36,19.74,25.11,31.91
2026-07-27 02:20,27.61,25.36,19.73,24.97,32.02
2026-07-27 02:40,27.52,25.34,19.79,25.09,32.07
2026-07-27 03:00,27.63,25.36,19.66,25.04,32.02
2026-07-27 03:20,27.64,25.32,19.76,25.08,31.98
2026-07-27 03:40,27.53,25.33,19.76,25.05,31.89
2026-07-27 04:00,27.63,25.35,19.77,25.05,31.96
2026-07-27 04:20,27.56,25.40,19.76,25.06,31.98
2026-07-27 04:40,27.57,25.31,19.78,25.10,32.05
2026-07-27 05:00,27.60,25.38,19.82,25.04,31.95
2026-07-27 05:20,27.55,25.36,19.77,25.03,31.99
2026-07-27 05:40,27.63,25.38,19.73,25.05,32.01
2026-07-27 06:00,27.53,25.39,19.72,25.05,32.02
2026-07-27 06:20,27.54,25.35,19.75,25.12,31.98
2026-07-27 06:40,27.53,25.39,19.75,25.06,31.98
2026-07-27 07:00,27.61,25.29,19.84,25.04,31.99
2026-07-27 07:20,27.52,25.34,19.72,25.07,31.99
2026-07-27 07:40,27.53,25.31,19.77,25.08,32.00
2026-07-27 08:00,27.61,25.31,19.74,25.08,32.04
2026-07-27 08:20,27.45,25.28,19.76,25.08,31.95
2026-07-27 08:40,27.43,25.33,19.72,25.03,32.00
2026-07-27 09:00,27.40,25.23,19.77,25.02,32.05
2026-07-27 09:20,27.38,25.25,19.74,25.07,32.04
2026-07-27 09:40,27.44,25.20,19.81,25.06,31.95
2026-07-27 10:00,27.40,25.19,19.77,25.02,31.99
2026-07-27 10:20,27.32,25.24,19.71,25.00,32.02
2026-07-27 10:40,27.18,25.18,19.68,25.03,32.00
2026-07-27 11:00,27.28,25.12,19.71,24.97,32.01
2026-07-27 11:20,27.26,25.07,19.75,25.04,32.02
2026-07-27 11:40,27.19,25.02,19.72,24.99,31.99
2026-07-27 12:00,27.17,24.98,19.72,24.99,31.95
2026-07-27 12:20,27.15,25.01,19.77,25.03,31.97
2026-07-27 12:40,27.09,24.98,19.78,24.91,32.01
2026-07-27 13:00,27.03,24.95,19.75,24.96,32.01
2026-07-27 13:20,27.07,24.88,19.74,24.97,32.13
2026-07-27 13:40,26.89,24.89,19.82,24.90,31.97
2026-07-27 14:00,26.99,24.87,19.74,24.82,31.97
2026-07-27 14:20,26.93,24.85,19.69,24.91,32.00
2026-07-27 14:40,26.84,24.78,19.67,24.96,32.01
2026-07-27 15:00,26.86,24.77,19.76,24.88,31.97
2026-07-27 15:20,26.75,24.76,19.69,24.83,31.99
2026-07-27 15:40,26.78,24.76,19.75,24.95,31.95
2026-07-27 16:00,26.76,24.72,19.66,24.83,31.95
2026-07-27 16:20,26.71,24.62,19.77,24.89,32.15
2026-07-27 16:40,26.63,24.58,19.76,24.88,32.03
2026-07-27 17:00,26.69,24.73,19.71,24.90,31.94
2026-07-27 17:20,26.70,24.61,19.76,24.89,32.01
2026-07-27 17:40,26.62,24.56,19.71,24.88,31.96
2026-07-27 18:00,26.61,24.52,19.73,24.93,31.99
2026-07-27 18:20,26.58,24.58,19.77,24.84,32.07
2026-07-27 18:40,26.61,24.50,19.80,24.89,32.00
2026-07-27 19:00,26.57,24.55,19.64,24.79,32.01
2026-07-27 19:20,26.56,24.57,19.73,24.83,32.05
2026-07-27 19:40,26.51,24.57,19.68,24.84,31.99
2026-07-27 20:00,26.62,24.53,19.74,24.88,32.00
2026-07-27 20:20,26.58,24.55,19.66,24.89,31.95
2026-07-27 20:40,26.53,24.60,19.67,24.81,32.03
2026-07-27 21:00,26.56,24.58,19.75,24.87,31.97
2026-07-27 21:20,26.59,24.59,19.74,24.84,32.01
2026-07-27 21:40,26.61,24.56,19.72,24.77,31.99
2026-07-27 22:00,26.54,24.57,19.71,24.80,32.02
2026-07-27 22:20,26.55,24.64,19.69,24.88,31.95
2026-07-27 22:40,26.50,24.63,19.79,24.84,31.96
2026-07-27 23:00,26.50,24.54,19.78,24.79,31.98
2026-07-27 23:20,26.49,24.51,19.75,24.86,32.03
2026-07-27 23:40,26.55,24.51,19.72,24.79,31.89
2026-07-28 00:00,26.56,24.56,19.69,24.91,32.02
2026-07-28 00:20,26.54,24.59,19.72,24.81,32.03
2026-07-28 00:40,26.53,24.62,19.68,24.85,31.92
2026-07-28 01:00,26.59,24.60,19.70,24.85,31.97
2026-07-28 01:20,26.49,24.62,19.72,24.75,32.08
2026-07-28 01:40,26.58,24.47,19.73,24.85,31.94
2026-07-28 02:00,26.50,24.57,19.71,24.88,32.02
2026-07-28 02:20,26.50,24.62,19.69,24.87,31.99
2026-07-28 02:40,26.51,24.49,19.73,24.85,31.96
2026-07-28 03:00,26.57,24.53,19.72,24.88,32.06
2026-07-28 03:20,26.55,24.57,19.78,24.79,31.99
2026-07-28 03:40,26.57,24.53,19.70,24.88,31.97
2026-07-28 04:00,26.51,24.57,19.70,24.84,32.00
2026-07-28 04:20,26.51,24.61,19.78,24.82,32.01
2026-07-28 04:40,26.60,24.63,19.65,24.88,32.00
2026-07-28 05:00,26.53,24.58,19.74,24.86,32.00
2026-07-28 05:20,26.56,24.53,19.64,24.89,31.94
2026-07-28 05:40,26.49,24.58,19.73,24.85,32.05
2026-07-28 06:00,26.50,24.58,19.76,24.89,31.98
2026-07-28 06:20,26.51,24.62,19.72,24.80,32.03
2026-07-28 06:40,26.60,24.56,19.71,24.87,31.98
2026-07-28 07:00,26.47,24.49,19.72,24.88,31.97
2026-07-28 07:20,26.52,24.50,19.77,24.82,32.01
2026-07-28 07:40,26.50,24.60,19.70,24.82,32.01
2026-07-28 08:00,26.47,24.55,19.73,24.88,31.98
2026-07-28 08:20,26.44,24.47,19.74,24.83,32.00
2026-07-28 08:40,26.44,24.46,19.69,24.83,31.98
2026-07-28 09:00,26.36,24.38,19.71,24.81,32.00
2026-07-28 09:20,26.43,24.41,19.69,24.82,32.04
2026-07-28 09:40,26.31,24.37,19.69,24.74,32.01
2026-07-28 10:00,26.37,24.40,19.67,24.80,31.97
2026-07-28 10:20,26.23,24.32,19.69,24.90,31.97
2026-07-28 10:40,26.25,24.35,19.71,24.77,32.08
2026-07-28 11:00,26.17,24.30,19.68,24.75,31.96
2026-07-28 11:20,26.16,24.26,19.70,24.69,32.01
2026-07-28 11:40,26.05,24.24,19.68,24.80,31.96
2026-07-28 12:00,26.05,24.17,19.73,24.79,31.98
2026-07-28 12:20,26.04,24.18,19.71,24.73,32.06
2026-07-28 12:40,26.02,24.17,19.72,24.75,32.02
2026-07-28 13:00,25.93,24.07,19.76,24.72,31.92
2026-07-28 13:20,25.93,24.12,19.73,24.70,32.02
2026-07-28 13:40,25.80,24.04,19.77,24.67,32.03
2026-07-28 14:00,25.75,23.99,19.73,24.72,31.96
2026-07-28 14:20,25.69,23.97,19.66,24.64,31.97
2026-07-28 14:40,25.71,23.99,19.70,24.68,32.03
2026-07-28 15:00,25.63,23.87,19.68,24.68,31.93
2026-07-28 15:20,25.66,23.85,19.66,24.59,32.04
2026-07-28 15:40,25.56,23.82,19.69,24.58,31.91
2026-07-28 16:00,25.57,23.79,19.69,24.63,31.98
2026-07-28 16:20,25.54,23.78,19.65,24.67,31.92
2026-07-28 16:40,25.48,23.78,19.58,24.62,32.01
2026-07-28 17:00,25.47,23.71,19.62,24.63,32.03
2026-07-28 17:20,25.45,23.68,19.74,24.67,31.98
2026-07-28 17:40,25.36,23.70,19.70,24.59,32.02
2026-07-28 18:00,25.43,23.72,19.67,24.56,31.97
2026-07-28 18:20,25.41,23.67,19.66,24.59,31.92
2026-07-28 18:40,25.37,23.66,19.70,24.55,32.02
2026-07-28 19:00,25.44,23.60,19.72,24.51,32.00
2026-07-28 19:20,25.44,23.59,19.68,24.59,32.01
2026-07-28 19:40,25.42,23.66,19.68,24.63,32.08
2026-07-28 20:00,25.34,23.65,19.71,24.63,32.00
2026-07-28 20:20,25.28,23.60,19.67,24.61,32.04
2026-07-28 20:40,25.35,23.65,19.69,24.58,31.99
2026-07-28 21:00,25.37,23.64,19.68,24.63,32.04
2026-07-28 21:20,25.31,23.63,19.67,24.65,31.98
2026-07-28 21:40,25.36,23.67,19.72,24.59,31.96
2026-07-28 22:00,25.29,23.62,19.75,24.60,32.02
2026-07-28 22:20,25.34,23.62,19.67,24.56,32.05
2026-07-28 22:40,25.29,23.60,19.63,24.66,32.06
2026-07-28 23:00,25.41,23.61,19.76,24.55,32.02
2026-07-28 23:20,25.41,23.63,19.69,24.56,31.97
2026-07-28 23:40,25.37,23.67,19.60,24.55,31.95
2026-07-29 00:00,25.47,23.68,19.63,24.63,32.01
2026-07-29 00:20,25.41,23.65,19.70,24.60,32.00
2026-07-29 00:40,25.45,23.62,19.64,24.55,32.00
2026-07-29 01:00,25.31,23.63,19.69,24.53,31.98
2026-07-29 01:20,25.35,23.65,19.68,24.57,32.06
2026-07-29 01:40,25.34,23.66,19.64,24.63,32.00
2026-07-29 02:00,25.30,23.62,19.61,24.53,32.02
2026-07-29 02:20,25.33,23.59,19.68,24.55,32.00
2026-07-29 02:40,25.42,23.58,19.63,24.62,31.97
2026-07-29 03:00,25.37,23.71,19.58,24.54,32.02
2026-07-29 03:20,25.37,23.67,19.69,24.57,32.05
2026-07-29 03:40,25.30,23.63,19.71,24.54,31.90
2026-07-29 04:00,25.35,23.67,19.67,24.61,31.97
2026-07-29 04:20,25.33,23.70,19.66,24.65,31.93
2026-07-29 04:40,25.39,23.63,19.66,24.55,31.99
2026-07-29 05:00,25.31,23.64,19.67,24.57,31.97
2026-07-29 05:20,25.36,23.68,19.68,24.63,31.98
2026-07-29 05:40,25.31,23.65,19.65,24.57,31.99
2026-07-29 06:00,25.36,23.70,19.67,24.52,32.02
2026-07-29 06:20,25.34,23.58,19.61,24.61,31.94
2026-07-29 06:40,25.32,23.59,19.64,24.58,32.03
2026-07-29 07:00,25.28,23.65,19.62,24.55,31.97
2026-07-29 07:20,25.30,23.65,19.65,24.52,32.01
2026-07-29 07:40,25.35,23.56,19.66,24.61,32.06
2026-07-29 08:00,25.23,23.57,19.68,24.57,32.04
2026-07-29 08:20,25.28,23.56,19.70,24.58,31.97
2026-07-29 08:40,25.27,23.54,19.68,24.56,32.01
2026-07-29 09:00,25.21,23.51,19.71,24.57,31.94
2026-07-29 09:20,25.24,23.46,19.66,24.49,31.95
2026-07-29 09:40,25.25,23.53,19.63,24.62,31.99
2026-07-29 10:00,25.14,23.45,19.65,24.57,31.96
2026-07-29 10:20,25.13,23.54,19.69,24.53,31.97
2026-07-29 10:40,25.08,23.38,19.63,24.50,31.97
2026-07-29 11:00,25.07,23.35,19.70,24.50,32.04
2026-07-29 11:20,25.06,23.42,19.70,24.58,31.96
2026-07-29 11:40,24.97,23.33,19.67,24.49,32.06
2026-07-29 12:00,24.90,23.30,19.65,24.56,32.02
2026-07-29 12:20,24.93,23.32,19.66,24.53,31.99
2026-07-29 12:40,24.87,23.24,19.61,24.51,32.03
2026-07-29 13:00,24.84,23.26,19.70,24.49,32.00
2026-07-29 13:20,24.85,23.22,19.73,24.42,32.02
2026-07-29 13:40,24.79,23.19,19.67,24.37,31.99
2026-07-29 14:00,24.72,23.18,19.71,24.39,32.01
2026-07-29 14:20,24.76,23.10,19.63,24.46,31.95
2026-07-29 14:40,24.60,23.13,19.68,24.47,31.95
2026-07-29 15:00,24.60,23.06,19.62,24.49,31.98
2026-07-29 15:20,24.64,23.03,19.64,24.44,31.95
2026-07-29 15:40,24.48,22.92,19.72,24.42,31.98
2026-07-29 16:00,24.49,22.97,19.65,24.48,31.98
2026-07-29 16:20,24.52,22.86,19.69,24.42,31.96
2026-07-29 16:40,24.48,22.97,19.63,24.43,32.02
2026-07-29 17:00,24.45,22.97,19.67,24.37,31.96
2026-07-29 17:20,24.51,22.92,19.68,24.38,32.03
2026-07-29 17:40,24.42,22.89,19.59,24.40,32.09
2026-07-29 18:00,24.38,22.87,19.61,24.37,31.88
2026-07-29 18:20,26.37,22.93,19.63,24.36,32.07
2026-07-29 18:40,28.33,22.89,19.61,24.36,32.02
2026-07-29 19:00,30.32,22.80,19.69,24.38,31.95
2026-07-29 19:20,31.96,22.89,19.62,24.36,31.97
2026-07-29 19:40,33.11,22.89,19.60,24.36,32.02
2026-07-29 20:00,33.81,22.93,19.61,24.35,32.07
2026-07-29 20:20,34.19,22.80,19.62,24.43,31.98
2026-07-29 20:40,34.47,22.79,19.66,24.40,32.08
2026-07-29 21:00,34.56,23.06,19.72,24.41,32.00
2026-07-29 21:20,34.64,23.62,19.69,24.41,31.97
2026-07-29 21:40,34.68,24.71,19.70,24.40,32.01
2026-07-29 22:00,34.69,26.13,19.63,24.40,31.96
2026-07-29 22:20,34.64,27.77,19.66,24.38,32.06
2026-07-29 22:40,34.66,29.55,19.63,24.33,32.02
2026-07-29 23:00,34.66,31.42,19.64,24.29,31.94
2026-07-29 23:20,34.64,33.02,19.64,24.37,32.03
2026-07-29 23:40,34.69,34.11,19.66,24.40,31.99
2026-07-30 00:00,34.64,34.81,19.66,24.40,31.97
2026-07-30 00:20,34.65,35.22,19.65,24.31,32.05
2026-07-30 00:40,34.64,35.49,19.61,24.41,32.00
2026-07-30 01:00,34.74,35.52,19.67,24.40,32.05
2026-07-30 01:20,34.75,35.67,19.66,24.38,32.04
2026-07-30 01:40,34.67,35.62,19.89,24.36,32.02
2026-07-30 02:00,34.71,35.61,20.53,24.37,32.01
2026-07-30 02:20,34.70,35.61,21.54,24.41,32.02
2026-07-30 02:40,34.61,35.64,23.05,24.42,31.99
2026-07-30 03:00,34.67,35.69,24.73,24.35,32.02
2026-07-30 03:20,34.69,35.70,26.52,24.35,32.00
2026-07-30 03:40,34.65,35.68,28.47,24.32,31.96
2026-07-30 04:00,34.60,35.62,30.39,24.33,32.03
2026-07-30 04:20,34.59,35.63,32.37,24.37,32.12
2026-07-30 04:40,34.66,35.60,33.96,24.42,32.00
2026-07-30 05:00,34.61,35.68,35.12,24.40,31.97
2026-07-30 05:20,34.69,35.74,35.86,24.37,32.00
2026-07-30 05:40,34.71,35.68,36.23,24.45,32.01
2026-07-30 06:00,34.66,35.68,36.49,24.38,32.03
2026-07-30 06:20,34.70,35.64,36.53,24.41,32.06
2026-07-30 06:40,34.72,35.65,36.59,24.35,32.03
2026-07-30 07:00,34.65,35.68,36.60,24.43,31.94
2026-07-30 07:20,34.67,35.62,36.59,24.60,31.96
2026-07-30 07:40,34.62,35.68,36.62,25.27,32.05
2026-07-30 08:00,34.61,35.63,36.60,26.39,32.03
2026-07-30 08:20,32.67,35.59,36.66,27.85,31.96
2026-07-30 08:40,31.48,35.59,36.61,29.53,32.03
2026-07-30 09:00,30.73,35.21,36.56,31.34,31.95
2026-07-30 09:20,30.29,34.58,36.56,33.15,32.07
2026-07-30 09:40,29.91,34.00,36.46,34.81,32.02
2026-07-30 10:00,29.60,33.42,36.17,35.90,31.99
2026-07-30 10:20,29.21,33.02,35.83,36.63,31.93
2026-07-30 10:40,29.00,32.67,35.47,36.88,31.97
2026-07-30 11:00,28.90,32.29,35.20,36.97,31.98
2026-07-30 11:20,28.76,31.90,34.73,36.92,32.02
2026-07-30 11:40,28.66,31.66,34.41,36.64,32.05
2026-07-30 12:00,28.53,31.38,34.14,36.42,31.99
2026-07-30 12:20,28.40,31.14,33.81,36.10,32.03
2026-07-30 12:40,28.29,31.02,33.55,35.90,32.26
2026-07-30 13:00,28.18,30.78,33.28,35.60,32.49
2026-07-30 13:20,28.11,30.61,33.10,35.41,32.96
2026-07-30 13:40,28.05,30.47,32.94,35.16,33.54
2026-07-30 14:00,27.95,30.43,32.72,34.91,34.22
2026-07-30 14:20,27.91,30.18,32.55,34.82,34.92
2026-07-30 14:40,27.86,30.09,32.36,34.55,35.41
2026-07-30 15:00,27.78,30.01,32.15,34.44,35.85
2026-07-30 15:20,27.79,29.82,32.05,34.22,36.16
2026-07-30 15:40,27.64,29.72,31.98,34.04,36.25
2026-07-30 16:00,27.61,29.63,31.79,33.94,36.40
2026-07-30 16:20,27.72,29.57,31.68,33.79,36.36
2026-07-30 16:40,27.54,29.57,31.58,33.68,36.27
2026-07-30 17:00,27.53,29.47,31.45,33.50,36.25
2026-07-30 17:20,27.52,29.43,31.45,33.42,36.13
2026-07-30 17:40,27.44,29.37,31.27,33.22,36.06
2026-07-30 18:00,27.50,29.28,31.23,33.12,35.97
2026-07-30 18:20,27.52,29.29,31.22,33.01,35.82
2026-07-30 18:40,27.38,29.20,31.09,33.03,35.75
2026-07-30 19:00,27.49,29.10,31.03,32.91,35.65
2026-07-30 19:20,27.51,29.15,30.98,32.79,35.51
2026-07-30 19:40,27.49,29.13,30.90,32.70,35.39
2026-07-30 20:00,27.34,29.11,30.90,32.75,35.29
2026-07-30 20:20,27.50,29.04,30.85,32.58,35.18
2026-07-30 20:40,27.40,29.05,30.81,32.55,35.06
2026-07-30 21:00,27.47,29.02,30.81,32.43,35.06
2026-07-30 21:20,27.35,29.02,30.63,32.45,34.96
2026-07-30 21:40,27.40,29.04,30.66,32.43,34.89
2026-07-30 22:00,27.47,28.95,30.62,32.35,34.84
2026-07-30 22:20,27.42,28.90,30.58,32.26,34.77
2026-07-30 22:40,27.46,28.93,30.56,32.19,34.67
2026-07-30 23:00,27.37,28.86,30.55,32.14,34.61
2026-07-30 23:20,27.45,28.84,30.47,32.15,34.60
2026-07-30 23:40,27.36,28.92,30.43,32.06,34.59
2026-07-31 00:00,27.42,28.91,30.39,32.00,34.37
2026-07-31 00:20,27.43,28.87,30.44,31.98,34.39
2026-07-31 00:40,27.43,28.85,30.41,31.94,34.32
2026-07-31 01:00,27.45,28.82,30.36,31.96,34.24
2026-07-31 01:20,27.39,28.69,30.34,31.78,34.22
2026-07-31 01:40,27.46,28.79,30.32,31.82,34.14
2026-07-31 02:00,27.40,28.82,30.33,31.82,34.13
2026-07-31 02:20,27.42,28.75,30.20,31.80,34.08
2026-07-31 02:40,27.42,28.76,30.20,31.76,34.01
2026-07-31 03:00,27.52,28.75,30.29,31.69,33.96
2026-07-31 03:20,27.48,28.76,30.17,31.74,33.85
2026-07-31 03:40,27.49,28.77,30.16,31.70,33.92
2026-07-31 04:00,27.49,28.73,30.23,31.65,33.83
2026-07-31 04:20,27.46,28.70,30.17,31.57,33.74
2026-07-31 04:40,27.49,28.69,30.16,31.59,33.73
2026-07-31 05:00,27.45,28.71,30.12,31.61,33.86
2026-07-31 05:20,27.39,28.72,30.15,31.54,33.74
2026-07-31 05:40,27.37,28.67,30.09,31.51,33.72
2026-07-31 06:00,27.42,28.68,30.17,31.52,33.61
2026-07-31 06:20,27.49,28.63,30.11,31.46,33.61
2026-07-31 06:40,27.39,28.70,30.18,31.50,33.57
2026-07-31 07:00,27.49,28.79,30.11,31.38,33.54
2026-07-31 07:20,27.37,28.60,29.95,31.46,33.57
2026-07-31 07:40,27.33,28.53,30.06,31.43,33.55
2026-07-31 08:00,27.37,28.63,29.95,31.34,33.55
2026-07-31 08:20,27.32,28.61,29.98,31.32,33.45
2026-07-31 08:40,27.26,28.56,29.93,31.27,33.47
2026-07-31 09:00,27.26,28.60,29.89,31.38,33.37
2026-07-31 09:20,27.34,28.63,29.85,31.22,33.39
2026-07-31 09:40,27.22,28.53,29.83,31.23,33.31
2026-07-31 10:00,27.17,28.49,29.75,31.21,33.28
2026-07-31 10:20,27.17,28.48,29.82,31.24,33.31
2026-07-31 10:40,27.14,28.43,29.76,31.23,33.31
2026-07-31 11:00,27.20,28.47,29.73,31.15,33.26
2026-07-31 11:20,27.06,28.32,29.68,31.12,33.27
2026-07-31 11:40,27.11,28.37,29.64,31.18,33.23
2026-07-31 12:00,27.05,28.26,29.63,31.06,33.17
2026-07-31 12:20,26.95,28.36,29.50,31.02,33.25
2026-07-31 12:40,26.88,28.22,29.54,30.94,33.16
2026-07-31 13:00,26.86,28.24,29.48,30.96,33.09
2026-07-31 13:20,26.91,28.18,29.54,30.93,33.08
2026-07-31 13:40,26.83,28.12,29.51,30.95,33.10
2026-07-31 14:00,26.76,28.10,29.42,30.91,33.10
2026-07-31 14:20,26.75,28.14,29.44,30.82,33.01
2026-07-31 14:40,26.69,28.15,29.40,30.92,33.04
2026-07-31 15:00,26.71,28.03,29.45,30.89,32.96
2026-07-31 15:20,26.66,28.05,29.42,30.91,32.95
2026-07-31 15:40,26.62,27.98,29.39,30.80,32.99
2026-07-31 16:00,26.64,27.96,29.43,30.81,32.87
2026-07-31 16:20,26.57,27.93,29.34,30.84,32.94
2026-07-31 16:40,26.45,27.96,29.30,30.71,32.92
2026-07-31 17:00,26.45,27.94,29.33,30.76,32.85
2026-07-31 17:20,26.50,27.92,29.24,30.74,32.86
2026-07-31 17:40,26.45,27.87,29.29,30.68,32.86
2026-07-31 18:00,26.46,27.84,29.32,30.69,32.83
2026-07-31 18:20,26.45,27.85,29.25,30.73,32.91
2026-07-31 18:40,26.34,27.81,29.29,30.73,32.76
2026-07-31 19:00,26.46,27.86,29.26,30.69,32.88
2026-07-31 19:20,26.43,27.86,29.28,30.71,32.78
2026-07-31 19:40,26.43,27.87,29.28,30.61,32.62
2026-07-31 20:00,26.39,27.82,29.25,30.62,32.77
2026-07-31 20:20,26.40,27.86,29.31,30.64,32.73
2026-07-31 20:40,26.40,27.78,29.26,30.65,32.75
2026-07-31 21:00,26.43,27.77,29.29,30.60,32.69
2026-07-31 21:20,26.36,27.80,29.22,30.62,32.69
2026-07-31 21:40,26.44,27.82,29.34,30.62,32.71
2026-07-31 22:00,26.46,27.81,29.23,30.61,32.59
2026-07-31 22:20,26.46,27.85,29.33,30.58,32.64
2026-07-31 22:40,26.35,27.82,29.25,30.60,32.68
2026-07-31 23:00,26.44,27.82,29.32,30.57,32.54
2026-07-31 23:20,26.42,27.82,29.26,30.58,32.60
2026-07-31 23:40,26.42,27.88,29.29,30.61,32.56
2026-08-01 00:00,26.39,27.83,29.32,30.61,32.57
2026-08-01 00:20,26.36,27.87,29.29,30.57,32.55
2026-08-01 00:40,26.29,27.77,29.23,30.62,32.56
2026-08-01 01:00,26.38,27.80,29.28,30.69,32.46
2026-08-01 01:20,26.41,27.78,29.22,30.62,32.47
2026-08-01 01:40,26.33,27.82,29.26,30.49,32.56
2026-08-01 02:00,26.39,27.90,29.27,30.65,32.58
2026-08-01 02:20,26.40,27.82,29.22,30.58,32.47
2026-08-01 02:40,26.39,27.81,29.25,30.57,32.45
2026-08-01 03:00,26.39,27.81,29.36,30.49,32.43
2026-08-01 03:20,26.38,27.89,29.29,30.62,32.50
2026-08-01 03:40,26.40,27.86,29.19,30.59,32.50
2026-08-01 04:00,26.37,27.90,29.33,30.49,32.42
2026-08-01 04:20,26.37,27.90,29.31,30.52,32.36
2026-08-01 04:40,26.45,27.81,29.24,30.57,32.40
2026-08-01 05:00,26.40,27.87,29.29,30.53,32.37
2026-08-01 05:20,26.44,27.84,29.27,30.49,32.42
2026-08-01 05:40,26.42,27.89,29.30,30.51,32.41
2026-08-01 06:00,26.40,27.85,29.26,30.54,32.33
2026-08-01 06:20,26.44,27.89,29.28,30.53,32.35
2026-08-01 06:40,26.30,27.84,29.27,30.58,32.34
2026-08-01 07:00,26.32,27.78,29.25,30.54,32.31
2026-08-01 07:20,26.31,27.81,29.26,30.55,32.30
2026-08-01 07:40,26.38,27.71,29.26,30.54,32.38
2026-08-01 08:00,26.32,27.78,29.13,30.54,32.41
2026-08-01 08:20,26.34,27.81,29.17,30.50,32.34
2026-08-01 08:40,26.27,27.77,29.23,30.51,32.24
2026-08-01 09:00,26.26,27.75,29.21,30.45,32.32
2026-08-01 09:20,26.20,27.75,29.21,30.50,32.36
2026-08-01 09:40,26.18,27.72,29.18,30.41,32.34
2026-08-01 10:00,26.15,27.61,29.14,30.46,32.21
2026-08-01 10:20,26.12,27.68,29.10,30.41,32.25
2026-08-01 10:40,26.11,27.58,29.07,30.43,32.30
2026-08-01 11:00,26.12,27.58,29.11,30.44,32.25
2026-08-01 11:20,25.99,27.59,29.07,30.51,32.26
2026-08-01 11:40,25.98,27.48,28.99,30.34,32.25
2026-08-01 12:00,25.94,27.47,29.06,30.44,32.25
2026-08-01 12:20,25.87,27.44,29.00,30.46,32.20
2026-08-01 12:40,25.77,27.43,29.02,30.40,32.23
2026-08-01 13:00,25.81,27.34,28.97,30.42,32.25
2026-08-01 13:20,25.76,27.34,28.91,30.45,32.22
2026-08-01 13:40,25.73,27.33,28.91,30.32,32.25
2026-08-01 14:00,25.57,27.27,28.89,30.38,32.28
2026-08-01 14:20,25.71,27.26,28.84,30.36,32.17
2026-08-01 14:40,25.61,27.19,28.79,30.39,32.18
2026-08-01 15:00,25.60,27.21,28.80,30.26,32.26
2026-08-01 15:20,25.52,27.13,28.79,30.30,32.16
2026-08-01 15:40,25.46,27.15,28.76,30.35,32.20
2026-08-01 16:00,25.42,27.11,28.74,30.31,32.17
2026-08-01 16:20,25.41,27.08,28.75,30.32,32.21
2026-08-01 16:40,25.37,27.08,28.68,30.32,32.12
2026-08-01 17:00,25.41,27.05,28.72,30.29,32.18
2026-08-01 17:20,25.35,26.97,28.65,30.33,32.14
2026-08-01 17:40,25.28,27.03,28.72,30.33,32.18
2026-08-01 18:00,25.35,26.96,28.70,30.36,32.09
2026-08-01 18:20,25.19,26.96,28.61,30.20,32.17
2026-08-01 18:40,25.20,26.96,28.70,30.32,32.09
2026-08-01 19:00,25.26,26.95,28.61,30.28,32.15
2026-08-01 19:20,25.27,26.99,28.65,30.30,32.14
2026-08-01 19:40,25.23,26.96,28.58,30.30,32.20
2026-08-01 20:00,25.23,26.93,28.61,30.24,32.12
2026-08-01 20:20,25.26,26.96,28.65,30.27,32.13
2026-08-01 20:40,25.25,26.93,28.65,30.32,32.16
2026-08-01 21:00,25.18,27.02,28.61,30.24,32.10
2026-08-01 21:20,25.18,26.95,28.59,30.28,32.09
2026-08-01 21:40,25.19,26.88,28.58,30.29,32.10
2026-08-01 22:00,25.24,26.91,28.56,30.31,32.13
2026-08-01 22:20,25.24,26.99,28.61,30.30,32.07
2026-08-01 22:40,25.26,26.90,28.61,30.28,32.11
2026-08-01 23:00,25.27,26.85,28.60,30.26,32.11
2026-08-01 23:20,25.25,26.90,28.64,30.31,32.13
2026-08-01 23:40,25.29,26.90,28.54,30.26,32.02
2026-08-02 00:00,25.30,26.94,28.63,30.26,32.15
2026-08-02 00:20,25.25,26.92,28.55,30.36,32.11
2026-08-02 00:40,25.22,26.95,28.57,30.28,32.10
2026-08-02 01:00,25.16,26.87,28.61,30.26,32.01
2026-08-02 01:20,25.26,26.98,28.55,30.27,32.12
2026-08-02 01:40,25.19,26.94,28.63,30.33,32.14
2026-08-02 02:00,25.21,26.88,28.68,30.27,32.08
2026-08-02 02:20,25.26,26.90,28.64,30.28,32.11
2026-08-02 02:40,25.27,26.87,28.58,30.35,32.03
2026-08-02 03:00,25.22,26.91,28.70,30.22,32.08
2026-08-02 03:20,25.21,26.99,28.66,30.25,32.08
2026-08-02 03:40,25.28,26.94,28.64,30.30,32.06
2026-08-02 04:00,25.25,26.95,28.69,30.26,32.05
2026-08-02 04:20,25.25,26.90,28.55,30.29,32.04
2026-08-02 04:40,25.18,26.94,28.60,30.26,32.09
2026-08-02 05:00,25.24,26.96,28.64,30.30,32.06
2026-08-02 05:20,25.16,26.89,28.58,30.17,32.07
2026-08-02 05:40,25.16,26.90,28.62,30.27,32.07
2026-08-02 06:00,25.21,26.91,28.71,30.32,32.02
2026-08-02 06:20,25.21,26.95,28.57,30.33,32.06
2026-08-02 06:40,25.27,26.92,28.61,30.30,32.03
2026-08-02 07:00,25.21,26.91,28.55,30.36,32.05
2026-08-02 07:20,25.18,26.99,28.63,30.29,32.00
2026-08-02 07:40,25.18,26.96,28.52,30.29,32.00
2026-08-02 08:00,25.20,26.84,28.66,30.31,32.05
2026-08-02 08:20,25.18,26.93,28.60,30.25,31.95
2026-08-02 08:40,25.09,26.82,28.49,30.30,32.04
2026-08-02 09:00,25.07,26.83,28.56,30.30,32.01
2026-08-02 09:20,25.05,26.82,28.51,30.32,32.06
2026-08-02 09:40,25.02,26.77,28.55,30.20,32.05
2026-08-02 10:00,24.95,26.79,28.47,30.19,32.00
2026-08-02 10:20,24.99,26.74,28.48,30.22,32.00
2026-08-02 10:40,24.93,26.70,28.46,30.27,32.05
2026-08-02 11:00,24.89,26.62,28.38,30.21,32.07
2026-08-02 11:20,24.85,26.56,28.39,30.17,32.06
2026-08-02 11:40,24.78,26.59,28.40,30.22,31.95
2026-08-02 12:00,24.74,26.55,28.42,30.18,32.04
2026-08-02 12:20,24.84,26.53,28.33,30.15,32.05
2026-08-02 12:40,24.68,26.54,28.35,30.14,32.05
2026-08-02 13:00,24.64,26.46,28.33,30.17,32.05
2026-08-02 13:20,24.53,26.42,28.29,30.04,32.03
2026-08-02 13:40,24.53,26.41,28.24,30.12,32.07
2026-08-02 14:00,24.49,26.36,28.27,30.12,32.10
2026-08-02 14:20,24.53,26.36,28.22,30.06,32.00
2026-08-02 14:40,24.39,26.33,28.25,30.12,32.01
2026-08-02 15:00,24.40,26.30,28.16,30.11,32.00
2026-08-02 15:20,24.40,26.26,28.10,30.08,32.01
2026-08-02 15:40,24.37,26.19,28.08,30.11,32.01
2026-08-02 16:00,24.33,26.15,28.15,30.14,32.02
2026-08-02 16:20,24.36,26.17,28.12,30.04,32.03
2026-08-02 16:40,24.20,26.08,28.04,30.03,32.04
2026-08-02 17:00,24.19,26.08,28.07,30.00,32.04
2026-08-02 17:20,24.20,26.17,28.02,30.04,32.04
2026-08-02 17:40,24.17,26.13,27.99,29.95,31.99
2026-08-02 18:00,24.12,26.10,27.99,30.03,32.02
2026-08-02 18:20,24.11,26.05,28.00,30.04,31.96
2026-08-02 18:40,24.11,26.11,28.00,29.98,32.01
2026-08-02 19:00,24.15,25.98,28.04,30.00,32.06
2026-08-02 19:20,24.06,26.05,28.05,30.03,32.05
2026-08-02 19:40,24.12,25.96,27.92,30.02,32.02
2026-08-02 20:00,24.10,26.05,27.99,30.08,32.07
2026-08-02 20:20,24.09,25.97,28.00,30.05,32.00
2026-08-02 20:40,24.07,26.06,28.00,29.99,31.94
2026-08-02 21:00,24.08,26.06,27.99,30.01,32.08
2026-08-02 21:20,24.10,26.04,27.98,30.06,31.99
2026-08-02 21:40,24.17,26.10,28.01,29.93,32.06
2026-08-02 22:00,24.12,26.02,27.99,30.08,32.06
2026-08-02 22:20,24.10,26.04,28.00,30.03,32.02
2026-08-02 22:40,24.03,25.98,27.91,30.00,32.01
2026-08-02 23:00,24.14,26.03,28.02,30.11,32.01
2026-08-02 23:20,24.09,26.05,28.02,30.07,32.02
2026-08-02 23:40,24.08,26.06,27.91,29.99,32.02
2026-08-03 00:00,24.10,26.01,28.01,29.94,31.95
2026-08-03 00:20,24.15,26.05,27.95,30.08,32.07
2026-08-03 00:40,24.11,26.04,27.98,30.08,32.02
2026-08-03 01:00,24.08,26.02,27.96,30.01,31.99
2026-08-03 01:20,24.06,26.02,27.93,30.03,32.05
2026-08-03 01:40,24.06,26.01,27.95,29.95,32.00
2026-08-03 02:00,24.11,26.07,27.91,30.05,32.04
2026-08-03 02:20,24.10,26.07,27.95,30.00,32.04
2026-08-03 02:40,24.15,26.06,27.92,29.99,31.98
2026-08-03 03:00,24.15,26.03,27.93,30.03,31.96
2026-08-03 03:20,24.05,25.99,28.03,30.01,31.99
2026-08-03 03:40,24.11,26.03,27.94,30.06,32.02
2026-08-03 04:00,23.96,26.07,28.06,29.95,32.00
2026-08-03 04:20,24.12,26.05,28.07,30.04,32.03
2026-08-03 04:40,24.10,26.10,28.00,30.00,32.02
2026-08-03 05:00,24.07,26.00,27.95,29.99,32.01
2026-08-03 05:20,24.14,25.97,28.01,30.02,31.97
2026-08-03 05:40,24.12,26.05,28.00,30.05,32.00
2026-08-03 06:00,24.09,25.97,28.03,30.06,32.01
2026-08-03 06:20,24.12,26.05,27.98,30.05,31.98
2026-08-03 06:40,24.07,26.04,27.97,30.03,32.08
2026-08-03 07:00,24.08,26.04,28.01,30.02,32.02
2026-08-03 07:20,24.08,26.04,27.94,30.05,32.03
2026-08-03 07:40,24.08,25.92,27.93,30.05,31.99
2026-08-03 08:00,24.07,25.98,27.97,30.00,32.03
2026-08-03 08:20,24.04,25.95,27.97,30.12,31.96
2026-08-03 08:40,24.00,26.01,27.85,30.04,31.98
2026-08-03 09:00,23.98,25.93,27.93,30.06,32.01
2026-08-03 09:20,23.96,25.96,27.83,29.97,31.97
2026-08-03 09:40,23.89,25.89,27.83,30.00,31.96
2026-08-03 10:00,23.91,25.82,27.88,30.02,31.98
2026-08-03 10:20,23.91,25.93,27.82,29.99,31.97
2026-08-03 10:40,23.80,25.87,27.78,29.92,31.97
2026-08-03 11:00,23.82,25.79,27.80,29.95,31.98
2026-08-03 11:20,23.68,25.69,27.81,30.00,31.99
2026-08-03 11:40,23.76,25.71,27.79,29.94,31.99
2026-08-03 12:00,23.76,25.68,27.72,29.92,31.96
2026-08-03 12:20,23.62,25.72,27.66,29.94,32.02
2026-08-03 12:40,23.58,25.60,27.71,29.94,32.02
2026-08-03 13:00,23.61,25.60,27.69,29.92,32.07
2026-08-03 13:20,23.44,25.60,27.67,29.88,32.00
2026-08-03 13:40,23.52,25.53,27.63,29.95,32.02
2026-08-03 14:00,23.41,25.54,27.62,29.91,32.01
2026-08-03 14:20,23.46,25.48,27.57,29.89,32.06
2026-08-03 14:40,23.41,25.57,27.57,29.84,32.00
2026-08-03 15:00,23.37,25.44,27.53,29.88,32.04
2026-08-03 15:20,23.31,25.44,27.58,29.84,32.01
2026-08-03 15:40,23.30,25.32,27.60,29.88,31.97
2026-08-03 16:00,23.25,25.37,27.57,29.88,32.06
2026-08-03 16:20,23.29,25.39,27.51,29.81,32.00
2026-08-03 16:40,23.18,25.33,27.49,29.84,32.04
2026-08-03 17:00,23.20,25.39,27.53,29.87,32.03
2026-08-03 17:20,23.23,25.30,27.49,29.82,31.95
2026-08-03 17:40,23.14,25.33,27.49,29.86,31.93
2026-08-03 18:00,23.18,25.29,27.49,29.75,32.02
2026-08-03 18:20,23.05,25.21,27.44,29.79,32.00
2026-08-03 18:40,23.14,25.25,27.43,29.80,32.02
2026-08-03 19:00,23.13,25.22,27.45,29.82,32.01
2026-08-03 19:20,23.12,25.29,27.40,29.77,31.97
2026-08-03 19:40,23.10,25.25,27.42,29.81,32.01
2026-08-03 20:00,23.12,25.24,27.37,29.81,31.93
2026-08-03 20:20,23.07,25.24,27.51,29.85,31.97
2026-08-03 20:40,23.07,25.27,27.37,29.82,32.00
2026-08-03 21:00,23.16,25.35,27.43,29.79,32.00
2026-08-03 21:20,23.01,25.25,27.40,29.70,31.91
2026-08-03 21:40,23.11,25.35,27.42,29.79,32.08
2026-08-03 22:00,23.09,25.31,27.43,29.86,31.91
2026-08-03 22:20,23.11,25.16,27.40,29.80,31.94
2026-08-03 22:40,23.07,25.23,27.42,29.84,32.01
2026-08-03 23:00,23.17,25.25,27.46,29.87,31.92
2026-08-03 23:20,23.11,25.24,27.39,29.84,31.99
2026-08-03 23:40,23.03,25.22,27.45,29.82,32.01
2026-08-04 00:00,23.13,25.26,27.38,29.82,31.95
2026-08-04 00:20,23.05,25.23,27.43,29.80,31.99
2026-08-04 00:40,23.08,25.28,27.44,29.87,32.00
2026-08-04 01:00,23.09,25.26,27.39,29.92,32.02
2026-08-04 01:20,23.08,25.22,27.40,29.79,31.95
2026-08-04 01:40,23.09,25.22,27.36,29.82,31.95
2026-08-04 02:00,23.05,25.33,27.42,29.74,32.03
2026-08-04 02:20,23.10,25.30,27.36,29.79,32.01
2026-08-04 02:40,23.10,25.25,27.42,29.88,31.99
2026-08-04 03:00,23.11,25.25,27.48,29.74,31.97
2026-08-04 03:20,23.16,25.25,27.47,29.85,32.06
2026-08-04 03:40,23.11,25.26,27.46,29.77,32.05
2026-08-04 04:00,23.02,25.24,27.41,29.79,32.02
2026-08-04 04:20,23.11,25.28,27.41,29.82,32.00
2026-08-04 04:40,23.14,25.26,27.39,29.76,31.99
2026-08-04 05:00,23.12,25.25,27.44,29.84,31.97
2026-08-04 05:20,23.05,25.29,27.40,29.88,32.02
2026-08-04 05:40,23.13,25.19,27.36,29.84,31.93
2026-08-04 06:00,23.14,25.25,27.38,29.80,31.98
2026-08-04 06:20,23.08,25.26,27.38,29.75,32.08
2026-08-04 06:40,23.09,25.25,27.41,29.87,31.99
2026-08-04 07:00,23.14,25.21,27.34,29.85,32.01
2026-08-04 07:20,23.11,25.28,27.35,29.80,32.05
2026-08-04 07:40,23.05,25.22,27.40,29.82,31.93
2026-08-04 08:00,23.03,25.26,27.35,29.77,32.00
2026-08-04 08:20,22.98,25.14,27.37,29.74,31.94
2026-08-04 08:40,23.00,25.18,27.37,29.75,32.00
2026-08-04 09:00,22.94,25.15,27.30,29.77,32.04
2026-08-04 09:20,22.93,25.22,27.28,29.76,31.98
2026-08-04 09:40,22.89,25.17,27.32,29.68,31.98
2026-08-04 10:00,22.93,25.18,27.28,29.81,31.91
2026-08-04 10:20,22.77,25.04,27.33,29.76,32.09
2026-08-04 10:40,22.78,25.03,27.24,29.75,31.95
2026-08-04 11:00,22.74,25.08,27.20,29.74,31.96
2026-08-04 11:20,22.65,24.97,27.19,29.74,32.01
2026-08-04 11:40,22.78,24.97,27.18,29.70,32.03
2026-08-04 12:00,22.68,24.90,27.10,29.69,32.04
2026-08-04 12:20,22.58,24.87,27.17,29.69,31.96
2026-08-04 12:40,22.51,24.89,27.18,29.76,32.02
2026-08-04 13:00,22.50,24.77,27.06,29.70,32.00
2026-08-04 13:20,22.45,24.76,27.12,29.70,32.02
2026-08-04 13:40,22.47,24.72,27.14,29.64,31.97
2026-08-04 14:00,22.38,24.66,27.03,29.68,31.97
2026-08-04 14:20,22.34,24.59,26.97,29.64,32.06
2026-08-04 14:40,22.32,24.61,26.98,29.67,31.93
2026-08-04 15:00,22.23,24.64,27.00,29.67,31.94
2026-08-04 15:20,22.26,24.51,26.95,29.61,32.01
2026-08-04 15:40,22.21,24.54,26.99,29.60,32.01
2026-08-04 16:00,22.16,24.55,26.86,29.53,31.99
2026-08-04 16:20,22.11,24.54,26.84,29.61,32.01
2026-08-04 16:40,22.13,24.49,26.85,29.57,31.99
2026-08-04 17:00,22.08,24.46,26.77,29.65,32.00
2026-08-04 17:20,22.05,24.50,26.85,29.61,32.11
2026-08-04 17:40,22.06,24.46,26.79,29.56,32.05
2026-08-04 18:00,22.00,24.40,26.80,29.63,31.97
2026-08-04 18:20,22.01,24.40,26.79,29.57,32.02
2026-08-04 18:40,22.04,24.37,26.87,29.65,32.00
2026-08-04 19:00,22.02,24.42,26.76,29.61,32.08
2026-08-04 19:20,21.94,24.38,26.81,29.48,31.99
2026-08-04 19:40,21.96,24.31,26.84,29.60,31.97
2026-08-04 20:00,22.02,24.42,26.73,29.52,32.00
2026-08-04 20:20,22.00,24.38,26.82,29.55,32.01
2026-08-04 20:40,21.99,24.39,26.77,29.51,31.98
2026-08-04 21:00,21.98,24.32,26.77,29.63,32.01
2026-08-04 21:20,21.89,24.43,26.76,29.57,31.99
2026-08-04 21:40,21.92,24.31,26.76,29.52,32.05
2026-08-04 22:00,22.00,24.36,26.80,29.54,32.06
2026-08-04 22:20,21.97,24.36,26.77,29.53,31.97
2026-08-04 22:40,22.02,24.38,26.79,29.60,32.04
2026-08-04 23:00,21.96,24.35,26.77,29.50,31.98
2026-08-04 23:20,21.98,24.44,26.72,29.60,31.94
2026-08-04 23:40,22.03,24.44,26.85,29.62,32.02
2026-08-05 00:00,21.93,24.42,26.71,29.53,32.01
2026-08-05 00:20,22.00,24.39,26.80,29.49,32.02
2026-08-05 00:40,22.06,24.44,26.75,29.57,32.00
2026-08-05 01:00,21.91,24.39,26.79,29.61,31.96
2026-08-05 01:20,22.01,24.43,26.75,29.54,31.92
2026-08-05 01:40,22.04,24.40,26.75,29.62,31.93
2026-08-05 02:00,21.98,24.41,26.74,29.47,31.98
2026-08-05 02:20,21.97,24.34,26.75,29.55,32.00
2026-08-05 02:40,21.97,24.37,26.71,29.52,32.02
2026-08-05 03:00,22.01,24.40,26.79,29.50,32.02
2026-08-05 03:20,21.98,24.41,26.77,29.58,31.98
2026-08-05 03:40,22.02,24.38,26.79,29.62,31.98
2026-08-05 04:00,21.95,24.44,26.69,29.61,31.99
2026-08-05 04:20,21.94,24.43,26.79,29.52,31.98
2026-08-05 04:40,21.94,24.44,26.78,29.61,31.97
2026-08-05 05:00,22.05,24.38,26.81,29.52,31.96
2026-08-05 05:20,21.98,24.43,26.83,29.55,31.95
2026-08-05 05:40,21.95,24.37,26.75,29.58,31.96
2026-08-05 06:00,22.07,24.38,26.83,29.60,32.05
2026-08-05 06:20,22.01,24.32,26.76,29.66,31.98
2026-08-05 06:40,22.02,24.35,26.77,29.51,31.99
2026-08-05 07:00,22.04,24.39,26.76,29.54,32.02
2026-08-05 07:20,21.92,24.38,26.79,29.51,32.05
2026-08-05 07:40,21.90,24.32,26.78,29.49,32.02
2026-08-05 08:00,21.92,24.32,26.80,29.50,31.97
2026-08-05 08:20,21.88,24.29,26.76,29.55,31.95
2026-08-05 08:40,21.83,24.34,26.75,29.52,31.94
2026-08-05 09:00,21.93,24.28,26.57,29.55,31.92
2026-08-05 09:20,21.81,24.22,26.69,29.47,31.98
2026-08-05 09:40,21.78,24.20,26.71,29.58,32.04
2026-08-05 10:00,21.66,24.16,26.63,29.48,32.00
2026-08-05 10:20,21.77,24.12,26.61,29.51,31.96
2026-08-05 10:40,21.80,24.15,26.62,29.53,31.96
2026-08-05 11:00,21.66,24.10,26.57,29.53,32.00
2026-08-05 11:20,21.64,24.08,26.65,29.42,31.95
2026-08-05 11:40,21.54,24.05,26.51,29.46,32.01
2026-08-05 12:00,21.52,24.05,26.60,29.44,31.98
2026-08-05 12:20,21.47,23.99,26.44,29.47,32.05
2026-08-05 12:40,21.45,23.96,26.56,29.53,32.06
2026-08-05 13:00,21.46,23.97,26.43,29.44,32.00
2026-08-05 13:20,21.39,23.87,26.46,29.46,31.97
2026-08-05 13:40,21.36,23.78,26.39,29.44,31.98
2026-08-05 14:00,21.30,23.85,26.45,29.48,32.09
2026-08-05 14:20,21.26,23.83,26.43,29.42,31.97
2026-08-05 14:40,21.17,23.72,26.39,29.38,31.98
2026-08-05 15:00,21.16,23.75,26.35,29.30,32.04
2026-08-05 15:20,21.09,23.71,26.26,29.43,32.04
2026-08-05 15:40,21.11,23.66,26.24,29.41,31.94
2026-08-05 16:00,21.09,23.70,26.26,29.34,32.03
2026-08-05 16:20,21.05,23.57,26.25,29.40,31.98
2026-08-05 16:40,20.98,23.63,26.22,29.39,32.00
2026-08-05 17:00,20.97,23.56,26.22,29.33,31.96
2026-08-05 17:20,20.97,23.57,26.19,29.32,31.99
2026-08-05 17:40,20.99,23.59,26.20,29.34,32.01
2026-08-05 18:00,20.81,23.50,26.19,29.32,31.99
2026-08-05 18:20,20.93,23.53,26.18,29.38,32.00
2026-08-05 18:40,20.84,23.42,26.17,29.33,31.98
2026-08-05 19:00,20.94,23.48,26.09,29.35,31.99
2026-08-05 19:20,20.86,23.52,26.20,29.34,31.98
2026-08-05 19:40,20.85,23.52,26.18,29.29,31.96
2026-08-05 20:00,20.84,23.47,26.15,29.36,31.99
2026-08-05 20:20,20.96,23.47,26.18,29.32,32.02
2026-08-05 20:40,20.88,23.42,26.19,29.33,32.00
2026-08-05 21:00,20.88,23.50,26.15,29.36,32.00
2026-08-05 21:20,20.86,23.37,26.16,29.32,32.00
2026-08-05 21:40,20.86,23.49,26.22,29.33,32.04
2026-08-05 22:00,20.86,23.54,26.19,29.29,32.01
2026-08-05 22:20,20.87,23.44,26.11,29.30,31.99
2026-08-05 22:40,20.84,23.53,26.15,29.37,32.02
2026-08-05 23:00,20.87,23.55,26.20,29.31,31.99
2026-08-05 23:20,20.85,23.56,26.07,29.35,31.99
2026-08-05 23:40,20.89,23.47,26.14,29.36,32.03
2026-08-06 00:00,20.92,23.48,26.18,29.26,31.99
2026-08-06 00:20,20.84,23.43,26.18,29.38,31.96
2026-08-06 00:40,20.86,23.46,26.21,29.34,32.02
2026-08-06 01:00,20.88,23.49,26.10,29.34,31.93
2026-08-06 01:20,20.83,23.54,26.13,29.38,32.06
2026-08-06 01:40,20.87,23.48,26.17,29.31,31.96
2026-08-06 02:00,20.84,23.57,26.17,29.35,32.00
2026-08-06 02:20,20.90,23.55,26.15,29.39,32.00
2026-08-06 02:40,20.87,23.49,26.14,29.33,31.92
2026-08-06 03:00,20.88,23.50,26.13,29.30,32.00
2026-08-06 03:20,20.81,23.53,26.11,29.28,32.03
2026-08-06 03:40,20.81,23.54,26.16,29.31,31.99
2026-08-06 04:00,20.89,23.54,26.19,29.28,32.02
2026-08-06 04:20,20.89,23.57,26.20,29.41,32.02
2026-08-06 04:40,20.90,23.52,26.23,29.33,31.94
2026-08-06 05:00,20.76,23.53,26.14,29.30,32.06
2026-08-06 05:20,20.87,23.44,26.15,29.30,31.96
2026-08-06 05:40,20.84,23.50,26.20,29.31,32.01
2026-08-06 06:00,20.83,23.54,26.18,29.28,31.98
2026-08-06 06:20,20.86,23.53,26.13,29.27,32.07
2026-08-06 06:40,20.85,23.51,26.18,29.35,32.05
2026-08-06 07:00,20.90,23.59,26.20,29.32,32.01
2026-08-06 07:20,20.87,23.45,26.08,29.35,31.98
2026-08-06 07:40,20.79,23.47,26.14,29.35,32.01
2026-08-06 08:00,20.81,23.42,26.13,29.32,31.96
2026-08-06 08:20,20.73,23.47,26.10,29.38,31.99
2026-08-06 08:40,20.75,23.40,26.09,29.29,31.98
2026-08-06 09:00,20.73,23.41,26.03,29.31,32.02
2026-08-06 09:20,20.72,23.33,26.12,29.28,32.01
2026-08-06 09:40,20.61,23.37,26.00,29.23,32.00
2026-08-06 10:00,20.63,23.29,25.97,29.30,31.98
2026-08-06 10:20,20.63,23.34,25.92,29.19,32.05
2026-08-06 10:40,20.55,23.29,26.03,29.32,31.99
2026-08-06 11:00,20.51,23.27,25.99,29.17,32.01
2026-08-06 11:20,20.51,23.24,25.94,29.23,32.09
2026-08-06 11:40,20.50,23.19,25.94,29.12,31.97
2026-08-06 12:00,20.42,23.23,25.88,29.20,31.97
2026-08-06 12:20,20.35,23.09,25.92,29.23,32.04
2026-08-06 12:40,20.36,23.20,25.91,29.19,32.04
2026-08-06 13:00,20.36,23.08,25.87,29.19,31.88
2026-08-06 13:20,21.41,23.10,25.85,29.25,32.09
2026-08-06 13:40,22.48,23.09,25.84,29.24,32.01
2026-08-06 14:00,23.62,22.99,25.79,29.19,32.00
2026-08-06 14:20,24.76,22.96,25.77,29.23,32.03
2026-08-06 14:40,25.82,22.94,25.79,29.10,31.96
2026-08-06 15:00,26.87,22.85,25.85,29.19,31.98
2026-08-06 15:20,28.05,22.90,25.69,29.23,32.00
2026-08-06 15:40,29.11,22.86,25.70,29.15,32.05
2026-08-06 16:00,30.05,22.86,25.66,29.12,32.02
2026-08-06 16:20,30.84,22.81,25.66,29.11,31.99
2026-08-06 16:40,31.48,22.77,25.69,29.13,32.02
2026-08-06 17:00,31.84,22.79,25.61,29.11,31.99
2026-08-06 17:20,32.18,22.79,25.65,29.22,32.03
2026-08-06 17:40,32.34,22.75,25.60,29.09,32.01
2026-08-06 18:00,32.47,22.67,25.57,29.09,31.93
2026-08-06 18:20,31.44,22.77,25.56,29.14,31.96
2026-08-06 18:40,30.77,22.67,25.59,29.05,32.04
2026-08-06 19:00,30.22,22.72,25.62,29.12,32.00
2026-08-06 19:20,29.90,22.77,25.58,29.11,31.98
2026-08-06 19:40,29.65,22.68,25.66,29.08,31.96
2026-08-06 20:00,29.42,22.77,25.58,29.07,31.99
2026-08-06 20:20,29.21,22.78,25.53,29.05,31.95
2026-08-06 20:40,29.04,22.89,25.58,29.09,31.99
2026-08-06 21:00,28.89,22.92,25.59,29.10,31.97
2026-08-06 21:20,28.79,23.02,25.59,29.14,32.04
2026-08-06 21:40,28.73,23.04,25.56,29.00,31.92
2026-08-06 22:00,28.60,23.16,25.58,29.10,31.94
2026-08-06 22:20,28.49,23.22,25.58,29.04,31.98
2026-08-06 22:40,28.45,23.27,25.52,29.10,32.02
2026-08-06 23:00,28.28,23.45,25.67,29.05,32.00
2026-08-06 23:20,28.29,23.53,25.62,29.08,32.05
2026-08-06 23:40,28.23,23.58,25.61,29.12,32.00
2026-08-07 00:00,28.23,23.72,25.61,29.16,32.06
2026-08-07 00:20,28.20,23.68,25.52,29.07,31.96
2026-08-07 00:40,28.11,23.80,25.57,29.13,32.06
2026-08-07 01:00,28.07,23.84,25.68,29.07,31.96
2026-08-07 01:20,28.08,23.94,25.56,29.06,32.02
2026-08-07 01:40,28.05,24.02,25.56,29.09,32.02
2026-08-07 02:00,27.98,24.01,25.68,29.08,31.96
2026-08-07 02:20,27.95,24.20,25.54,29.04,31.96
2026-08-07 02:40,27.94,24.15,25.62,29.15,31.97
2026-08-07 03:00,27.88,24.08,25.57,29.12,31.95
2026-08-07 03:20,27.92,24.28,25.53,29.14,31.96
2026-08-07 03:40,27.82,24.21,25.54,29.10,31.99
2026-08-07 04:00,27.85,24.33,25.52,29.10,31.97
2026-08-07 04:20,27.79,24.42,25.58,29.06,31.94
2026-08-07 04:40,27.80,24.41,25.57,29.07,31.96
2026-08-07 05:00,27.84,24.50,25.51,29.14,31.99
2026-08-07 05:20,27.86,24.48,25.62,29.07,32.07
2026-08-07 05:40,27.83,24.58,25.52,29.06,31.96
2026-08-07 06:00,27.78,24.53,25.58,29.10,32.00
2026-08-07 06:20,27.77,24.57,25.66,29.06,31.95
2026-08-07 06:40,27.69,24.53,25.51,29.13,31.91
2026-08-07 07:00,27.69,24.59,25.54,29.17,31.94
2026-08-07 07:20,27.67,24.58,25.54,29.06,31.99
2026-08-07 07:40,27.76,24.60,25.58,29.09,32.01
2026-08-07 08:00,27.67,24.69,25.51,29.07,31.96
2026-08-07 08:20,27.57,24.66,25.49,29.03,31.99
2026-08-07 08:40,27.55,24.68,25.51,29.06,31.97
2026-08-07 09:00,27.50,24.65,25.50,29.04,32.04
2026-08-07 09:20,27.45,24.61,25.51,29.10,31.94
2026-08-07 09:40,27.46,24.64,25.56,29.09,32.00
2026-08-07 10:00,27.41,24.66,25.45,29.06,32.07
2026-08-07 10:20,27.45,24.57,25.41,29.03,31.98
2026-08-07 10:40,27.33,24.61,25.40,29.03,32.00
2026-08-07 11:00,27.35,24.53,25.42,29.02,32.03
2026-08-07 11:20,27.26,24.52,25.37,28.96,32.01
2026-08-07 11:40,27.30,24.55,25.32,28.95,32.06
2026-08-07 12:00,27.17,24.49,25.16,28.99,31.96
2026-08-07 12:20,27.18,24.40,25.33,29.09,32.00
2026-08-07 12:40,27.19,24.34,25.28,28.95,31.93
2026-08-07 13:00,27.08,24.35,25.29,29.02,32.05
2026-08-07 13:20,27.01,24.33,25.19,28.98,31.95
2026-08-07 13:40,26.98,24.27,25.27,28.96,31.99
2026-08-07 14:00,27.00,24.25,25.18,28.93,32.01
2026-08-07 14:20,26.97,24.17,25.18,28.95,32.02
2026-08-07 14:40,26.96,24.20,25.15,28.94,32.04
2026-08-07 15:00,26.76,24.17,25.06,28.90,32.02
2026-08-07 15:20,26.85,24.12,25.06,28.95,31.98
2026-08-07 15:40,26.78,24.04,25.05,28.92,31.95
2026-08-07 16:00,26.80,24.16,25.05,28.87,31.93
2026-08-07 16:20,26.77,23.99,25.03,28.92,32.01
2026-08-07 16:40,26.68,24.09,25.03,28.87,31.93
2026-08-07 17:00,26.66,24.01,24.98,28.92,32.07
2026-08-07 17:20,26.63,24.01,24.96,28.86,32.01
2026-08-07 17:40,26.60,24.05,24.96,28.86,31.98
2026-08-07 18:00,26.63,23.94,25.00,28.88,31.96
2026-08-07 18:20,26.52,23.93,24.98,28.87,31.93
2026-08-07 18:40,26.53,23.90,25.05,28.87,31.93
2026-08-07 19:00,26.54,24.04,25.05,28.86,32.05
2026-08-07 19:20,26.55,23.91,24.98,28.90,32.00
2026-08-07 19:40,26.56,23.92,24.95,28.95,31.96
2026-08-07 20:00,26.57,23.94,24.89,28.86,32.00
2026-08-07 20:20,26.56,23.98,24.96,28.82,32.02
2026-08-07 20:40,26.58,24.04,24.91,28.89,32.00
2026-08-07 21:00,26.55,23.96,24.98,28.81,32.02
2026-08-07 21:20,26.57,23.89,24.89,28.81,32.03
2026-08-07 21:40,26.57,23.93,24.98,28.85,31.97
2026-08-07 22:00,26.54,23.97,24.96,28.82,32.05
2026-08-07 22:20,26.47,24.01,24.90,28.88,31.98
2026-08-07 22:40,26.58,23.96,24.96,28.85,31.96
2026-08-07 23:00,26.56,23.98,24.98,28.82,32.00
2026-08-07 23:20,26.53,23.92,24.91,28.85,32.03
2026-08-07 23:40,26.59,23.94,24.94,28.84,32.00
2026-08-08 00:00,26.50,23.91,24.89,28.89,31.97
2026-08-08 00:20,26.51,23.91,24.89,28.90,32.06
2026-08-08 00:40,26.48,23.97,24.99,28.83,31.99
2026-08-08 01:00,26.53,24.03,24.89,28.95,32.03
2026-08-08 01:20,26.57,23.94,24.97,28.81,32.06
2026-08-08 01:40,26.56,23.95,24.98,28.76,32.01
2026-08-08 02:00,26.55,24.01,24.95,28.86,32.04
2026-08-08 02:20,26.56,23.92,24.89,28.83,32.03
2026-08-08 02:40,26.64,23.89,24.97,28.84,32.02
2026-08-08 03:00,26.48,23.92,24.96,28.83,32.01
2026-08-08 03:20,26.53,23.93,24.94,28.94,31.95
2026-08-08 03:40,26.56,23.89,24.96,28.81,32.02
2026-08-08 04:00,26.54,23.93,24.94,28.87,32.03
2026-08-08 04:20,26.51,23.90,24.96,28.83,32.02
2026-08-08 04:40,26.54,23.92,24.91,28.88,31.97
2026-08-08 05:00,26.52,24.04,24.95,28.84,32.04
2026-08-08 05:20,26.60,23.93,24.91,28.84,32.03
2026-08-08 05:40,26.50,23.95,24.91,28.82,32.01
2026-08-08 06:00,26.60,23.98,24.93,28.83,31.98
2026-08-08 06:20,26.58,23.91,24.89,28.92,32.00
2026-08-08 06:40,26.63,23.95,24.82,28.84,31.98
2026-08-08 07:00,26.58,23.98,25.00,28.88,32.08
2026-08-08 07:20,26.53,23.90,24.96,28.83,32.01
2026-08-08 07:40,26.52,23.90,24.87,28.79,32.03
2026-08-08 08:00,26.49,23.85,24.92,28.85,32.02
2026-08-08 08:20,26.56,23.93,24.95,28.81,31.98
2026-08-08 08:40,26.43,23.84,24.88,28.83,31.98
2026-08-08 09:00,26.40,23.80,24.91,28.74,31.94
2026-08-08 09:20,26.41,23.77,24.83,28.88,32.00
2026-08-08 09:40,26.42,23.79,24.81,28.82,31.98
2026-08-08 10:00,26.34,23.79,24.78,28.77,32.03
2026-08-08 10:20,26.38,23.68,24.76,28.75,32.04
2026-08-08 10:40,26.25,23.76,24.76,28.77,32.00
2026-08-08 11:00,26.20,23.62,24.79,28.78,32.04
2026-08-08 11:20,26.17,23.64,24.73,28.76,32.07
2026-08-08 11:40,26.21,23.62,24.70,28.77,31.95
2026-08-08 12:00,26.15,23.56,24.76,28.75,32.08
2026-08-08 12:20,26.06,23.54,24.66,28.67,31.98
2026-08-08 12:40,26.06,23.52,24.68,28.73,32.03
2026-08-08 13:00,25.96,23.45,24.66,28.75,32.03
2026-08-08 13:20,25.92,23.44,24.55,28.69,32.06
2026-08-08 13:40,25.84,23.44,24.57,28.68,31.96
2026-08-08 14:00,25.81,23.39,24.61,28.72,31.94
2026-08-08 14:20,25.81,23.35,24.48,28.67,32.06
2026-08-08 14:40,25.74,23.30,24.53,28.62,32.00
2026-08-08 15:00,25.74,23.22,24.42,28.69,31.99
2026-08-08 15:20,25.65,23.26,24.49,28.63,31.95
2026-08-08 15:40,25.64,23.25,24.43,28.61,31.98
2026-08-08 16:00,25.59,23.22,24.37,28.57,32.04
2026-08-08 16:20,25.61,23.17,24.39,28.63,31.97
2026-08-08 16:40,25.53,23.18,24.41,28.62,32.00
2026-08-08 17:00,25.51,23.16,24.38,28.68,32.02
2026-08-08 17:20,25.48,23.13,24.39,28.52,31.97
2026-08-08 17:40,25.44,23.14,24.28,28.62,32.09
2026-08-08 18:00,25.46,23.14,24.31,28.65,32.01
2026-08-08 18:20,25.41,23.05,24.29,28.66,32.00
2026-08-08 18:40,25.45,23.07,24.28,28.58,32.00
2026-08-08 19:00,25.46,23.04,24.31,28.58,32.01
2026-08-08 19:20,25.38,23.04,24.28,28.54,31.90
2026-08-08 19:40,25.38,23.07,24.29,28.60,32.00
2026-08-08 20:00,25.42,23.07,24.26,28.55,31.99
2026-08-08 20:20,25.42,23.07,24.32,28.56,32.02
2026-08-08 20:40,25.46,23.06,24.37,28.64,32.00
2026-08-08 21:00,25.45,23.02,24.34,28.54,31.97
2026-08-08 21:20,25.44,23.02,24.27,28.63,31.93
2026-08-08 21:40,25.40,23.08,24.29,28.60,31.94
2026-08-08 22:00,25.43,23.06,24.30,28.59,32.06
2026-08-08 22:20,25.34,23.06,24.30,28.66,32.05
2026-08-08 22:40,25.40,23.07,24.29,28.61,31.99
2026-08-08 23:00,25.35,23.09,24.25,28.56,32.06
2026-08-08 23:20,25.49,23.06,24.31,28.70,32.08
2026-08-08 23:40,25.44,23.05,24.29,28.63,32.03
2026-08-09 00:00,25.39,23.04,24.34,28.53,32.04
2026-08-09 00:20,25.50,23.08,24.32,28.61,32.02
2026-08-09 00:40,25.38,23.02,24.29,28.54,31.98
2026-08-09 01:00,25.43,23.03,24.29,28.60,32.04
2026-08-09 01:20,25.45,23.05,24.29,28.62,32.01
2026-08-09 01:40,25.44,22.99,24.36,28.63,32.01
2026-08-09 02:00,25.45,23.03,24.33,28.60,31.93
2026-08-09 02:20,25.40,23.02,24.30,28.62,32.05
2026-08-09 02:40,25.42,23.06,24.30,28.58,32.01
2026-08-09 03:00,25.49,23.08,24.28,28.58,31.94
2026-08-09 03:20,25.36,23.04,24.32,28.68,32.02
2026-08-09 03:40,25.44,23.08,24.29,28.64,31.97
2026-08-09 04:00,25.44,23.05,24.32,28.55,32.00
2026-08-09 04:20,25.45,22.97,24.25,28.60,31.95
2026-08-09 04:40,25.45,23.06,24.31,28.59,32.05
2026-08-09 05:00,25.42,23.11,24.28,28.69,32.01
2026-08-09 05:20,25.42,23.04,24.32,28.64,31.97
2026-08-09 05:40,25.37,23.04,24.22,28.58,32.04
2026-08-09 06:00,25.32,23.12,24.33,28.68,32.01
2026-08-09 06:20,25.40,23.02,24.26,28.59,32.00
2026-08-09 06:40,25.43,23.05,24.25,28.56,32.03
2026-08-09 07:00,25.35,23.04,24.29,28.57,31.97
2026-08-09 07:20,25.33,23.05,24.26,28.60,32.05
2026-08-09 07:40,25.37,22.98,24.30,28.65,32.00
2026-08-09 08:00,25.41,22.99,24.28,28.64,32.01
2026-08-09 08:20,25.37,22.93,24.16,28.60,32.02
2026-08-09 08:40,25.32,22.95,24.23,28.59,32.00
2026-08-09 09:00,25.22,22.96,24.20,28.58,31.98
2026-08-09 09:20,25.26,22.94,24.18,28.57,31.99
2026-08-09 09:40,25.25,23.01,24.30,28.60,31.96
2026-08-09 10:00,25.24,22.84,24.19,28.55,31.98
2026-08-09 10:20,25.17,22.78,24.10,28.60,31.99
2026-08-09 10:40,25.09,22.84,24.13,28.54,31.99
2026-08-09 11:00,25.11,22.80,24.14,28.57,32.00
2026-08-09 11:20,25.10,22.80,24.09,28.48,32.02
2026-08-09 11:40,25.10,22.75,24.07,28.49,32.01
2026-08-09 12:00,25.04,22.69,24.09,28.48,32.00
2026-08-09 12:20,24.97,22.67,24.06,28.50,32.01
2026-08-09 12:40,24.89,22.71,24.06,28.49,31.96
2026-08-09 13:00,24.88,22.63,24.00,28.47,32.04
2026-08-09 13:20,24.80,22.61,24.00,28.45,31.97
2026-08-09 13:40,24.84,22.51,23.91,28.45,32.01
2026-08-09 14:00,24.79,22.59,23.92,28.41,31.97
2026-08-09 14:20,24.72,22.53,23.89,28.48,32.08
2026-08-09 14:40,24.69,22.48,23.89,28.49,31.98
2026-08-09 15:00,24.66,22.43,23.94,28.52,31.95
2026-08-09 15:20,24.70,22.41,23.96,28.47,31.98
2026-08-09 15:40,24.61,22.46,23.84,28.46,32.04
2026-08-09 16:00,24.57,22.48,23.85,28.42,31.98
2026-08-09 16:20,24.52,22.41,23.79,28.43,31.99
2026-08-09 16:40,24.56,22.40,23.71,28.44,32.01
2026-08-09 17:00,24.60,22.32,23.73,28.37,32.00
2026-08-09 17:20,24.49,22.27,23.84,28.45,31.96
2026-08-09 17:40,24.54,22.37,23.83,28.43,32.02
2026-08-09 18:00,24.48,22.32,23.80,28.43,31.96
2026-08-09 18:20,24.48,22.28,23.85,28.46,32.02
2026-08-09 18:40,24.49,22.29,23.73,28.36,31.99
2026-08-09 19:00,24.34,22.30,23.72,28.37,31.99
2026-08-09 19:20,24.51,22.23,23.79,28.36,31.99
2026-08-09 19:40,24.41,22.31,23.71,28.40,31.94
2026-08-09 20:00,24.44,22.38,23.80,28.44,31.92
2026-08-09 20:20,24.44,22.25,23.78,28.49,32.13
2026-08-09 20:40,24.46,22.20,23.79,28.30,32.01
2026-08-09 21:00,24.45,22.24,23.76,28.50,31.99
2026-08-09 21:20,24.42,22.33,23.75,28.40,32.01
2026-08-09 21:40,24.41,22.27,23.79,28.35,32.00
2026-08-09 22:00,24.47,22.32,23.74,28.35,31.97
2026-08-09 22:20,24.41,22.30,23.79,28.38,32.02
2026-08-09 22:40,24.34,22.30,23.65,28.37,32.00
2026-08-09 23:00,24.47,22.29,23.74,28.38,31.99
2026-08-09 23:20,24.40,22.33,23.75,28.41,32.04
2026-08-09 23:40,24.45,22.22,23.80,28.33,31.91
