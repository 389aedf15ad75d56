# The survey file
Numbers are little-endian. Lengths are in millimeters, and angles in hundredths of a degree.

## The readings
The sonar writes these.

| Field | Type | Meaning |
|-|-|-|
| signature | 4 bytes | `SCS1` |
| name size | u8 | 1 to 255 |
| name | UTF-8 | the cavern's name |
| year, month, day | u16, u8, u8 | the date of the survey |
| noise floor | u8 | an echo weaker than this is never chosen automatically |
| sweep count | u16 | |
| sweeps | | see below |
| checksum | u32 | the CRC-32 (as in gzip) of everything before it |

A sweep is one turn of the sonar.

| Field | Type | Meaning |
|-|-|-|
| depth | u32 | of the sonar below the wellhead, at most 5,000 m |
| tilt | i16 | from -90° (straight down) through 0 (level) to 90° (straight up) |
| compass correction | i16 | from -180° to 180° |
| direction count | u16 | at least 1 |
| directions | | each is a u8 count of echoes, and then the echoes |

The directions are evenly spaced, clockwise seen from above. Counting from 0, direction `i` of `n`
has the true bearing `360° × i / n + compass correction`.

| An echo's field | Type | Meaning |
|-|-|-|
| range | u32 | along the beam, from 1 mm to 500 m |
| strength | u8 | |

## The saved work
The program adds this after the readings, and replaces it at each build. A file without it is a
survey that hasn't been built.

| Field | Type | Meaning |
|-|-|-|
| signature | 4 bytes | `SCW1` |
| work | | the choices, the outlines, the shortest range and the ring width: the `Work` record of src/archive.stet, in Stet's binary format |
| checksum | u32 | the CRC-32 of the readings' checksum, this signature and the work |
