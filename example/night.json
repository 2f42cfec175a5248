{
  "start": "2027-01-17T19:00:00-07:00",
  "end": "2027-01-18T06:00:00-07:00",
  "targets": [
    {"name": "M1", "ra_deg": 83.63, "dec_deg": 22.01, "priority": 4, "airmass_limit": 2, "min_moon_deg": 35},
    {"name": "M31", "ra_deg": 10.68, "dec_deg": 41.27, "priority": 3, "airmass_limit": 2, "min_moon_deg": 30},
    {"name": "M42", "ra_deg": 83.82, "dec_deg": -5.39, "priority": 3, "airmass_limit": 2, "min_moon_deg": 30},
    {"name": "M44", "ra_deg": 130.1, "dec_deg": 19.67, "priority": 1, "airmass_limit": 1.5, "min_moon_deg": 30},
    {"name": "M45", "ra_deg": 56.75, "dec_deg": 24.12, "priority": 5, "airmass_limit": 2, "min_moon_deg": 30},
    {"name": "M51", "ra_deg": 202.47, "dec_deg": 47.2, "priority": 4, "airmass_limit": 1.5, "min_moon_deg": 30},
    {"name": "M65", "ra_deg": 169.73, "dec_deg": 13.09, "priority": 2, "airmass_limit": 1.5, "min_moon_deg": 30},
    {"name": "M67", "ra_deg": 132.85, "dec_deg": 11.81, "priority": 1, "airmass_limit": 1.5, "min_moon_deg": 30},
    {"name": "M74", "ra_deg": 24.17, "dec_deg": 15.78, "priority": 2, "airmass_limit": 2, "min_moon_deg": 35},
    {"name": "M81", "ra_deg": 148.89, "dec_deg": 69.07, "priority": 4, "airmass_limit": 1.8, "min_moon_deg": 30},
    {"name": "M87", "ra_deg": 187.71, "dec_deg": 12.39, "priority": 3, "airmass_limit": 1.5, "min_moon_deg": 30},
    {"name": "M104", "ra_deg": 190.0, "dec_deg": -11.62, "priority": 2, "airmass_limit": 1.8, "min_moon_deg": 30},
    {"name": "NGC 2403", "ra_deg": 114.21, "dec_deg": 65.6, "priority": 2, "airmass_limit": 1.8, "min_moon_deg": 30}
  ]
}
