Dawn 1 | D4 3, G4 5, C6 3, E6 2 | F7 F9 | 0 0 30 78 7c 7c 0 0 0
Dawn 2 | D4 4, A5 4, E5 2, G5 3, I6 4 | B7 | 0 0 0 1fe 1ff 121 0 0 0
Dawn 3 | D2 3, C3 4, G7 5, E8 2 | F4 G4 B6 B7 | 1f f 7 3 0 180 1e0 1f0 1e0
Dawn 4 | D4 2, G4 4, D6 4, E7 3 | H5 C6 C9 | 0 0 70 78 3c 38 38 0 0
Dawn 5 | E3 2, I4 4, C5 3, G5 2, B7 2 | A5 I6 C8 C9 | 0 0 18 13c 1fe c3 3 1 0
Dawn 6 | C3 5, A5 5, H6 4, F8 3 | I3 | f f 7 7 3 1e0 1e0 1e0 1c0
Dawn 7 | E3 2, F5 5, C6 4, F7 2 | E1 F2 G4 A5 | 0 0 38 38 3c 3c 38 0 0
Dawn 8 | A5 4, H5 4, B6 3, D6 2, F6 5 | I1 I8 G9 | 0 0 0 1e1 1f7 3e c 0 0
Dawn 9 | F3 4, H4 4, B7 5, D7 2 | B2 C2 E5 | 1f0 1e0 1e0 1c0 0 5 f 1f f
Dawn 10 | F3 4, D4 2, G4 5, E7 3 | D2 | 0 0 38 78 78 3c 1c 0 0
Dawn 11 | A2 5, C4 2, E6 4, I6 4, F7 2 | D2 E4 G8 | 0 3 7 c 18 1f0 1e0 0 0
Dawn 12 | F3 2, H4 4, B5 4, C6 3 | C3 E5 | 1e0 1e0 1e0 1c0 3 7 7 f f
Dawn 13 | F3 5, D4 4, F6 4, E7 3 | I2 F7 F8 | 0 0 38 78 78 38 18 0 0
Dawn 14 | B4 4, E4 2, F5 4, E6 4, H6 4 | E3 B8 | 0 0 1 1f 3e 1f0 1c0 0 0
Dawn 15 | D2 3, H6 5, F7 4, F9 4 | F2 | f f 7 7 3 1c0 1e0 1e0 1e0
Dawn 16 | D4 3, F4 4, G5 2, E6 4 | C1 D3 H3 H4 E7 I7 E8 D9 | 0 0 10 78 7c 7c 8 0 0
Dawn 17 | B3 2, H4 5, C5 4, E5 3, G5 2 | A1 B2 I9 | 0 1 3 c3 1fe 13c 18 0 0
Dawn 18 | E2 5, H4 2, C6 3, D8 4 | B3 G5 | 1f0 1f0 1f0 1c0 0 f f f f
Dawn 19 | D4 4, F4 4, D6 3, F6 5 | E2 G3 | 0 0 10 38 7c 7c 0 0 0
Dawn 20 | E3 4, C4 4, F5 4, A6 4, H6 2 | G4 D6 | 0 0 18 3c 1ff 1c3 100 0 0
Dawn 21 | D1 4, A4 4, H6 5, F7 2 | H1 G3 C7 | f f f f 0 1c0 1e0 1f0 1f0
Dawn 22 | D3 2, F4 4, C5 5, F6 2 | C2 B4 G7 | 0 0 38 3c 3c 38 30 0 0
Dawn 23 | E4 3, F5 4, H5 2, D6 5, G6 3 | D2 I3 D8 | 0 0 0 110 1ff ff 0 0 0
Dawn 24 | D1 5, E2 2, F6 4, I6 4 | F3 | f 1f 1f f 40 1e0 1e0 1e0 1e0
Dawn 25 | G4 2, C5 4, F6 4, D7 5 | B1 I4 H6 C7 H7 | 0 0 30 78 7c 3c 8 0 0
Dawn 26 | B5 5, D5 4, G5 4, F6 3, H6 2 | E1 I3 I4 | 0 0 0 1f 1ff 1e0 100 0 0
Dawn 27 | E2 3, C3 3, H6 5, F9 4 | G5 | 1f 1f f 3 0 e0 1e0 1e0 1e0
Dawn 28 | D4 4, F4 2, G5 4, E6 5 | A3 C3 A5 H7 C8 | 0 0 10 3c 7c 7c 60 0 0
Dawn 29 | G3 5, H4 3, E6 4, B7 5, D7 2 | G5 I6 C8 | 0 0 1c0 1e0 131 1f e 0 0
Dawn 30 | F1 5, H4 3, A6 4, C7 2 | D6 | 1e0 1e0 1e0 180 0 7 7 f f
Noon 1 | F4 4, H4 4, D6 4, H6 2, E8 3, G9 4 | F3 K3 B4 K5 I7 C8 | 0 0 40 f0 f8 f8 78 70 70 0 0
Noon 2 | A3 4, H4 3, B5 3, F6 5, G7 2, K7 4, D8 5 | B2 I2 K3 E5 E9 J11 | 0 0 1 181 3c3 7fe 67c 38 0 0 0
Noon 3 | G1 6, H5 2, J5 4, B6 4, D7 5, E11 4 | D5 G8 | 7c0 7c0 7e0 7c0 3c0 6 f 1f 1f 1f 1f
Noon 4 | E4 3, G4 6, D5 5, I6 5, D7 2, F8 4 | A4 B9 F10 | 0 0 0 f0 1f8 1f8 f8 38 10 0 0
Noon 5 | I4 4, B5 2, G5 3, J6 5, C7 6, E7 6, H7 4 | F1 A4 H4 B9 | 0 0 0 700 7de 7ff ff 1 0 0 0
Noon 6 | E2 3, E4 2, B6 5, H7 3, J7 4, G11 4 | J4 A9 C11 | f 1f 1f 1f f e 780 7c0 7c0 7c0 7c0
Noon 7 | D4 2, F4 4, G5 2, H6 5, E7 2, G8 6 | F2 C3 B4 J5 D8 G9 | 0 0 0 78 78 fc f8 e0 0 0 0
Noon 8 | F4 3, D5 4, H5 5, E6 5, G6 2, I7 2, C8 6 | C5 A6 E9 | 0 0 0 70 7f8 7fe 78f 7 0 0 0
Noon 9 | E2 2, A4 5, B5 2, D5 4, G8 6, F10 4 | E9 | 1f 1f 1f 1f 1e 0 700 7c0 7e0 7e0 7e0
Noon 10 | E4 4, D5 2, G6 6, E8 6, H8 5, G9 3 | J7 I8 | 0 0 60 f0 f8 78 f8 f0 60 0 0
Noon 11 | D4 5, E5 2, D6 5, E7 4, G7 6, F8 2, J8 4 | E1 G3 G4 E9 | 0 3 7 e 18 638 7f0 7e0 1c0 0 0
Noon 12 | G3 2, I5 5, C6 3, J6 2, B7 2, D7 6 | I6 | 7c0 7c0 7c0 780 780 604 1f 1f 1f 1f f
Noon 13 | E4 6, G4 5, D6 4, I6 4, G7 5, D8 5 | G3 K4 A9 I9 | 0 0 0 70 1f8 1f8 f8 38 0 0 0
Noon 14 | K2 4, K4 5, C6 2, E6 5, H6 3, D8 6, F8 5 | I6 J7 E11 | 0 600 700 780 1c0 fe 7f 3f 1 0 0
Noon 15 | E4 4, B5 5, D5 2, J6 5, H7 2, G11 6 | D7 G7 A8 | 1f 1f 1f 1f f 700 780 780 780 780 7c0
Noon 16 | G4 6, E5 2, H5 5, I6 2, C7 4, E8 4 | K4 A5 C5 G8 B10 D11 | 0 0 0 f0 f0 1f8 fc 3c 0 0 0
Noon 17 | J3 5, I4 2, F5 3, H5 4, E7 4, G7 4, D8 6 | E2 E4 F10 F11 | 0 400 600 700 3e0 1f8 fe f 7 0 0
Noon 18 | F2 5, G3 4, J5 4, D7 4, A8 6, E9 2 | D4 F8 | 7e0 7e0 7c0 780 600 0 e 1f 1f 1f 1f
Noon 19 | C5 2, G5 6, D6 5, I6 2, H7 3, F8 3 | D1 C6 J7 E11 | 0 0 0 18 1fc 1f8 f8 70 0 0 0
Noon 20 | G4 4, B6 2, F6 5, H6 2, I7 3, C8 4, K8 4 | G1 D8 B9 | 0 0 0 70 1f8 7ff 70f 607 0 0 0
Noon 21 | E3 5, A5 4, C5 2, K8 6, F9 5, G11 4 | J4 | 3f 3f 1f f 7 0 0 7c0 7e0 7e0 7c0
Noon 22 | G4 5, E5 5, C6 2, H6 4, D7 4, G7 5 | H1 I3 D10 I10 | 0 0 0 1e0 1fc fc 78 70 0 0 0
Noon 23 | B4 3, I5 6, B6 2, D6 4, G7 6, J7 5, K8 4 | A4 E4 C7 | 0 0 0 6 3ff 7ff 7f0 400 0 0 0
Noon 24 | E2 4, E4 4, D5 4, K7 6, G9 2, F10 4 | E9 | 1f 1f 1f 1f e 0 600 780 7e0 7e0 7e0
Noon 25 | F3 5, E4 3, H4 4, H7 4, D8 5, F8 6 | B5 B9 J9 | 0 0 60 f0 f0 78 f8 78 0 0 0
Noon 26 | I3 5, G4 4, H5 3, J6 5, A7 6, C7 4, E7 6 | F3 K10 | 0 0 180 3e0 7f0 638 41f f 0 0 0
Noon 27 | G3 2, K5 5, B6 4, J6 2, D8 5, E11 4 | G2 D5 | 780 780 7c0 7c0 7c0 383 f f 1f 1f 1f
Noon 28 | E4 6, G4 3, D6 4, H7 3, D8 2, F8 5 | C2 C5 G8 | 0 0 0 f8 1f8 1f8 f8 38 0 0 0
Noon 29 | B5 5, D6 6, G6 4, C7 4, H7 4, K7 5, I8 3 | F2 A4 F7 | 0 0 0 38 ff 3ff 787 700 0 0 0
Noon 30 | F1 6, H4 4, J5 4, C8 5, E8 2, F10 3 | C5 H5 | 7e0 7c0 7c0 780 700 0 1 1f 3f 3f 1f
Dusk 1 | G4 2, I6 5, E7 7½, J8 4, E9 6, I9 3, F10 5, H10 5 | M11 G13 | 0 0 0 70 f8 1f8 3f0 3f0 1f0 e0 0 0 0
Dusk 2 | D4 2, F5 4, A6 6½, I7 8, L7 5, A8 7½, G8 5, I9 3½, K9 3½, M9 3½ | J3 J6 D10 | 0 0 0 1c 7e ff 1fe7 1fc1 1f00 0 0 0 0
Dusk 3 | G2 4, G4 2, J5 2½, L6 2, E8 7½, F9 8, F11 3 | G5 | 1f80 1fc0 1fc0 1fc0 1f80 1800 0 1e 3f 3f 3f 3f 3f
Dusk 4 | G5 6½, I5 4, D6 5, K7 4, D8 4½, I8 5, G9 2, E10 3 | E2 J2 | 0 0 0 0 3f0 7f8 7f8 3f8 78 30 0 0 0
Dusk 5 | K2 5, J3 2, L4 3, H5 2½, H7 2½, G8 6, D9 2½, F10 7½, C11 4, E11 2 | I2 M6 I8 J8 F12 | 0 1c00 1e00 1f00 1380 180 c0 61 7f 3f 1f 0 0
Dusk 6 | G3 2, H5 4, I6 4, K6 3, E9 6, F10 3, F12 5 | G2 I12 | 1f80 1f80 1fc0 1f80 1f80 1f00 e 1f 1f 3f 3f 3f 3f
Dusk 7 | F3 2, E4 2½, E6 3½, E8 6, J8 4, F9 3, G10 4, I10 4 | D5 K7 M10 E11 H13 J13 | 0 0 20 f0 f0 f0 3f0 3f0 3f0 1c0 0 0 0
Dusk 8 | C5 3, G5 6, A6 7½, E6 2, J6 5, C7 3½, I7 6, J8 4, L10 8, M12 2 | M2 | 0 0 1 3 1c7 3ff 7fe e38 c00 1800 1000 1000 0
Dusk 9 | F1 4½, D5 8, B7 4, L8 2, J9 5, H10 3, H13 7½ | H3 F13 | 3f 3f 1f f f f 3 1800 1f00 1f80 1f80 1f80 1f80
Dusk 10 | F4 6, E5 4, H5 2, D6 6½, I6 6½, E9 7½, H9 3½, J9 3 | I5 F10 | 0 0 0 60 f0 1f8 3f8 3f8 3f0 0 0 0 0
Dusk 11 | E5 4, G5 3, I6 5, E7 2, B8 2, D8 7½, I8 3½, M8 3½, K9 5, L10 3 | D1 D11 | 0 0 0 0 f0 3ff 7ff 1f0f 1e00 1800 0 0 0
Dusk 12 | H1 7½, H4 2½, I5 6, B8 3½, E8 2, G10 4, F12 3 | F7 K10 | 1f80 1f80 1f80 1f80 1f00 1f00 c00 1e 3f 7f 3f 3f 1f
Dusk 13 | F3 2½, G4 5, E5 4, H5 6½, J7 2½, E9 4, J9 2½, H10 7½ | E1 D2 B12 H12 I12 | 0 0 20 70 f0 1f0 3f0 3f0 3f0 e0 0 0 0
Dusk 14 | G4 6, E5 3½, C6 4, G6 3½, H7 2½, K7 3½, C8 4, M8 7½, J9 4, L10 2 | A2 D2 | 0 0 0 e0 1f0 3fc 79f 1e0f 1e03 1c00 0 0 0
Dusk 15 | F2 5, F4 4, E5 8, B6 2½, M7 4½, I12 2½, H13 7½ | D9 | 1f 3f 3f 3f 1f 7 1c00 1e00 1f00 1f00 1f00 1f00 1f80
Dusk 16 | E4 6½, G4 5, I5 5, E6 2½, J6 3, E9 6, H9 3½, G11 5 | H3 L4 | 0 0 0 f0 1f0 3f0 3f0 1f0 f0 f0 60 0 0
Dusk 17 | L3 2, K4 4, I5 3½, M5 3½, F7 5, G8 5, F9 2½, D10 4, A11 7½, C11 2½ | H3 M8 | 0 1000 1800 1c00 1f00 fc0 7f0 1f8 3f 1f 7 0 0
Dusk 18 | H4 6½, J6 4½, L6 5, D8 4, B9 3, F9 2½, F13 7½ | F1 H13 | 1f80 1f80 1f80 1f80 1f00 1e00 0 1c 3f 7f 7f 3f 3f
Dusk 19 | H4 3, I5 6, E6 5, J6 3, C7 6, J8 2, G9 4, I9 2½ | D3 E3 A8 F10 E11 H11 C12 | 0 0 0 80 1e0 3f8 3fc 3fc 3f8 0 0 0 0
Dusk 20 | H4 2½, J4 2½, I6 4, K6 3½, M6 7½, L7 7½, F8 7½, D9 4, A10 7½, C10 3 | F12 | 0 0 0 780 fc0 1fe0 1878 103f 1f 7 0 0 0
Dusk 21 | F3 2½, E4 3½, D5 3, M7 7½, L8 6, I10 3½, G13 5 | H4 | 3f 3f 3f 1f 1f 7 1000 1c00 1c00 1f00 1f80 1fc0 1fc0
Dusk 22 | F5 8, E6 7½, J6 2, D8 6½, I8 5, H9 4½, D10 2½, F10 3 | K5 | 0 0 0 e0 1e0 3f0 3f0 3f8 f8 38 0 0 0
Dusk 23 | B4 3, D5 3, L5 5, E6 4½, J6 3½, A7 7½, F7 7½, M7 7½, K8 4, H10 2½ | H11 K12 | 0 0 0 3 1c0f 1e1f 1fff 7f8 1f0 c0 0 0 0
Dusk 24 | H2 2, H5 6½, I6 2½, K6 3, C7 5, D8 2½, F10 4 | G13 | 1f00 1f80 1f80 1f80 1f80 f80 6 f 1f 3f 3f 3f 3f
Dusk 25 | F4 7½, H4 4, I5 4, D6 3, I7 4, E8 5, F9 6½, I9 3 | M8 J10 H12 | 0 0 0 1e0 1f0 1f8 1f8 1f0 1e0 1c0 80 0 0
Dusk 26 | L4 4, M5 4½, F6 7½, H6 3, J6 5, D7 4, B8 5, D9 3½, F9 3½, C10 2½ | K3 G5 E6 | 0 0 1000 1800 1c00 fe0 7f8 3ff 3f 7 0 0 0
Dusk 27 | H1 4½, I5 2½, K6 6, A7 4, C8 3½, F12 7½, G13 4 | G6 | 1f80 1f00 1f00 1f00 1f00 1e00 1 7 f 1f 3f 3f 7f
Dusk 28 | F4 4, H4 4½, E5 2, I5 4, E8 5, F9 8, I10 5, H11 3 | F2 J10 | 0 0 0 1e0 1f0 1f8 1f8 1f0 1e0 1c0 80 0 0
Dusk 29 | K4 4, I5 6, L5 2, B6 7½, G7 3, M7 7½, H8 5, B9 3, G9 4, D10 4 | D2 H12 | 0 0 0 600 1f01 1f83 1fe7 ff 7e 38 0 0 0
Dusk 30 | I4 8, J6 2½, M7 7½, A8 7½, E8 4, F10 5, E12 2 | H5 J8 G10 | 1f80 1f80 1f00 1f00 1e00 1e00 1c00 1f 1f 3f 3f 1f 1f
Night 1 | E5 3, G5 3½, K6 5, D7 3, K8 6½, E9 2, J9 7½, F10 3½, I10 6 | C1 D1 E2 H5 I14 | 0 0 0 0 278 7f8 7f8 7f8 3f0 1e0 0 0 0 0
Night 2 | N4 4½, G5 3½, C7 2½, F7 4, J7 4, N7 7½, G8 5, I9 4, K9 4, C10 4, B11 2 | J2 A9 | 0 0 0 2000 3070 39f8 3ffc 1fde f06 7 3 1 0 0
Night 3 | I3 2½, I5 4½, J6 5, L7 3, A8 7½, D8 2, E9 4, E11 6 | G2 | 3f00 3f00 3f00 3f00 3f00 3e00 3806 f 1f 1f 1f 1f 3f 3f
Night 4 | G4 4, E5 5, E7 6, J7 6, F8 2, K8 5, J9 8, E10 6½, H11 2½ | H1 I2 | 0 0 0 f0 1f0 1f0 3f0 7e0 3f0 3f0 e0 0 0 0
Night 5 | I5 4½, H6 5, J6 5, M6 5, E7 2½, B8 3, D8 4, I8 3½, N8 4, D10 5, C11 6½ | E6 A7 | 0 0 0 0 2100 3fe0 3ff0 3fff 3f 1f 6 0 0 0
Night 6 | G3 4, H4 6, I5 2, J6 6, A9 4, E9 4, F11 2, G14 2½ | E1 | 3f80 3f80 3fc0 3f80 3f80 2e00 0 4 1f 3f 3f 7f 7f 7f
Night 7 | G4 2½, F5 6, J5 5, E7 3, I8 6½, E9 4, F10 6, G11 4, I11 4 | F3 L5 L10 | 0 0 0 3c0 3e0 3f0 3f0 1f0 3f0 3e0 1c0 0 0 0
Night 8 | N4 3, E5 5, C6 4, F6 5, A7 7½, N7 5, F8 3½, G9 2½, L9 3, A10 2½, J10 3½ | I7 F9 E12 | 0 0 0 2000 2018 307e 38ff 1fff fc3 781 0 0 0 0
Night 9 | H3 4, I5 4, J6 8, N6 4, B8 2, C9 7½, F11 2, G12 5 | D4 G11 | 3f80 3f80 3f80 3f80 3f00 3e00 0 3 7 1f 3f 7f 7f ff
Night 10 | F5 3½, I5 2½, D6 6, J6 2, D8 4, E9 3, G9 6, K9 6½, I10 2½ | K7 M7 M12 | 0 0 0 0 1e0 3f8 3f8 7f8 7f8 780 0 0 0 0
Night 11 | K5 8, C6 6, I6 5, L6 2½, A7 7½, G7 5, M7 5, B8 2, C9 3½, H9 2½, F10 6 | L3 | 0 0 0 1 603 1f87 1fff 3ffe 30fc 2030 0 0 0 0
Night 12 | I1 7½, K5 8, L6 4, M7 2, B8 4, D9 4, E10 2½, F14 4 | F7 | 3f00 3f80 3f80 3f00 3e00 3800 3000 f f 1f 1f 1f 3f 3f
Night 13 | I5 7½, K5 2½, E6 3½, C7 4, K7 4, D8 2½, E9 6½, J9 4, H10 7½ | L12 | 0 0 0 0 780 7f8 7fc 3f8 3f8 1e0 0 0 0 0
Night 14 | G5 8, J5 3, E6 3½, L6 2, A8 3½, F8 7½, I8 2½, K8 4, E9 4, N9 7½, B10 2 | F5 | 0 0 0 0 3c0 2ff0 3ff8 3fff 381f f 1 0 0 0
Night 15 | H2 2, I4 5, J6 6, K7 5, M7 3, A9 7½, F9 2½, F13 3 | E7 | 3f80 3f80 3f80 3f00 3f00 3e00 3c00 0 3f 7f 7f 7f 3f 3f
Night 16 | I4 3½, G5 3½, K5 6½, E7 6, J7 3½, I8 2½, E9 6, F10 2, I10 7½ | E2 C11 | 0 0 0 380 7e0 7f0 3f0 1f0 1f0 1e0 1e0 0 0 0
Night 17 | N4 8, A6 7½, J6 4, D7 2½, L7 5, A8 6, F8 4, K8 6½, D9 2½, E10 4, G10 3½ | D13 F14 | 0 0 0 2000 3c00 3e07 3f9f 7ff 3fc f0 0 0 0 0
Night 18 | J1 2½, I6 8, B7 2, J7 2½, M7 2, D8 5, E9 2, F11 6 | L11 | 3e00 3e00 3f00 3f00 3f00 3f00 1e02 f 1f 1f 3f 3f 3f 3f
Night 19 | E5 4, D6 2½, I6 6, K6 4, K8 6, F9 5, J9 5, G10 7½, H11 3 | G11 F12 H13 | 0 0 0 0 78 7f8 7f8 7f0 3e0 3e0 80 0 0 0
Night 20 | B4 5, D4 4, C6 4, E6 5, F7 7½, G8 2½, I8 2½, N8 4½, H9 8, J9 7½, K12 2 | N6 F8 G10 M12 | 0 0 0 3e 3f 7f e3 31c0 3f80 3f00 1e00 400 0 0
Night 21 | H3 2½, H5 4, J6 2½, M6 7½, A8 8, E9 2½, F12 2½, G13 5 | C5 F9 | 3f00 3f00 3f80 3f80 3f80 3f00 0 f 1f 3f 3f 3f 7f 3f
Night 22 | F5 2½, H6 5, J6 3½, D7 5, L7 2, E9 5, I9 3½, F10 4, H10 3 | G1 H2 M6 | 0 0 0 0 70 7f8 ff8 7f8 7f0 e0 0 0 0 0
Night 23 | A4 4½, B5 5, J5 5, C6 3½, K6 2, D7 4, F7 2½, L7 2½, I8 6, M8 7½, F9 5 | I4 H14 | 0 0 0 1 303 f87 ffe 1ffc 3878 3000 2000 0 0 0
Night 24 | F2 2½, E5 4, D7 2, A8 3½, K8 3, N9 6, I10 2½, J14 7½ | F7 | 3f 3f 3f 1f 1f f f 1e03 3f00 3f00 3f00 3f00 3f00 3e00
Night 25 | G4 6½, E5 4½, J5 6, E7 7½, J7 3, F10 2½, J10 2, G11 3, I11 4 | J8 | 0 0 0 1c0 3f0 3f0 3f0 1f0 3e0 3e0 1c0 80 0 0
Night 26 | F6 5, H6 7½, K6 3, E7 3½, H8 2½, J8 4, L8 5, N8 7½, A10 5, D10 4½, C11 2½ | E2 L10 D12 | 0 0 0 0 2000 3fe0 3ff0 3fff 3f 1f 6 0 0 0
Night 27 | H3 4, I4 7½, J5 7½, N6 4½, B9 3, E9 8, F11 2½, G14 7½ | F2 | 3f80 3fc0 3f80 3f80 3e00 3000 0 0 1f 1f 3f 3f 7f 7f
Night 28 | G5 5, I5 7½, D6 2½, J6 2, J8 6, F9 5, G10 4, H11 4, J11 4 | K11 L13 | 0 0 0 0 1f0 3f8 3f8 3f8 7f0 3c0 380 0 0 0
Night 29 | H6 4½, J6 2, N6 7½, F7 2½, L7 5, D8 3, J8 3, C9 5, F9 3½, D10 4, B11 4 | D2 I5 M12 | 0 0 0 3000 3c00 3fc0 1ff0 7f8 7f 1f 7 1 0 0
Night 30 | J4 2½, J6 2½, K7 2, M8 5, C9 4, E10 7½, F11 4, F13 3 | B5 I5 H6 | 3f00 3f00 3e00 3e00 3e00 3e00 3c00 1803 f 3f 3f 3f 3f 3f
