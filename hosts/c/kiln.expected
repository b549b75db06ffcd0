day  0.0  drying        samples 34.0% 19.0% 27.0%  target 40 C, 85%
day  2.0  drying        samples 29.5% 16.4% 22.7%  target 45 C, 85%
day  3.0  4461 g isn't plausible: weigh the peroba beam again
day  5.0  drying        samples 24.6% 14.8% 18.7%  target 50 C, 60%
day  6.0  5099 g is taken back: the peroba beam is at 24.6% again
day  8.0  drying        samples 20.0% 11.6% 14.6%  target 55 C, 40%
day 10.2  an air sensor failed
day 10.5  the air sensors are back
day 13.0  the floor is on, and the humidity target is 50%
day 17.0  evening out   samples 11.6%  8.0%  8.9%  target 55 C, 68%
day 21.0  conditioning  samples 11.4% 10.2% 10.0%  target 55 C, 85% for 6 h
day 21.0  the floor is off, and the humidity target is 85%
day 21.3  cooling       samples 11.4% 10.2% 10.0%  target 55 C, 68%
day 21.5  finished      samples 11.5% 10.6% 10.3%  target 35 C, 68%
