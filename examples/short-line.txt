title A short line
headway 3m                     # Or 150s, or 2m30s.

station  0    Ash
station 30.5  Birch Cross  passing 1
station 60    Cedar

train 701 Stopping             # A number, and optionally a class, which sets its colour.
  23:45           Ash
  23:56 00:00:30  Birch Cross  # It arrives, and it leaves.
  00:14           Cedar

train 101 Express
  23:53  Ash
  00:05  Cedar

extra X1                       # The train to find room for.
  23:50  Ash
  00:05  Cedar
