Chores for the week of 8 March 2027

Still unclaimed
  Water tanker
  Bathrooms

Monday 8 March
  [ ] 06:00  Ananya - Draw the muggu (15 min)
  [ ] 06:15  Nanamma - Milk and chai (15 min)
  [ ] 07:00  Lakshmi - Pack tiffins (40 min)
  [ ] 07:15  Padma - Sweep and mop (30 min)
  [ ] 08:00  Suresh - Laundry (60 min)
  [ ] 11:30  Nanamma - Cook lunch (60 min)
  [ ] 18:00  Arjun - Water plants (20 min)
  [ ] 19:00  Lakshmi - Cook dinner (50 min)
  [ ] 19:00  UNCLAIMED - Plan: Book it, for Water tanker (10 min)
  [ ] 20:00  Thatha - Homework help (40 min)
  [ ] 21:00  Ravi - Wash dishes (30 min)

Tuesday 9 March
  [ ] 05:30  UNCLAIMED - Water tanker (30 min)
  [ ] 06:00  Ananya - Draw the muggu (15 min)
  [ ] 06:15  Nanamma - Milk and chai (15 min)
  [ ] 07:00  Lakshmi - Pack tiffins (40 min)
  [ ] 07:15  Padma - Sweep and mop (30 min)
  [ ] 11:30  Nanamma - Cook lunch (60 min)
  [ ] 18:00  Arjun - Water plants (20 min)
  [ ] 19:00  Lakshmi - Cook dinner (50 min)
  [ ] 20:00  Thatha - Homework help (40 min)
  [ ] 21:00  Ravi - Wash dishes (30 min)

Wednesday 10 March
  [ ] 06:00  Ananya - Draw the muggu (15 min)
  [ ] 06:15  Nanamma - Milk and chai (15 min)
  [ ] 07:00  Lakshmi - Pack tiffins (40 min)
  [ ] 07:15  Padma - Sweep and mop (30 min)
  [ ] 08:00  Suresh - Laundry (60 min)
  [ ] 11:30  Nanamma - Cook lunch (60 min)
  [ ] 18:00  Arjun - Water plants (20 min)
  [ ] 19:00  Lakshmi - Cook dinner (50 min)
  [ ] 20:00  Thatha - Homework help (40 min)
  [ ] 21:00  Ravi - Wash dishes (30 min)

Thursday 11 March
  [ ] 06:00  Ananya - Draw the muggu (15 min)
  [ ] 06:15  Nanamma - Milk and chai (15 min)
  [ ] 07:00  Lakshmi - Pack tiffins (40 min)
  [ ] 07:15  Padma - Sweep and mop (30 min)
  [ ] 11:30  Nanamma - Cook lunch (60 min)
  [ ] 18:00  Arjun - Water plants (20 min)
  [ ] 19:00  Lakshmi - Cook dinner (50 min)
  [ ] 19:00  UNCLAIMED - Plan: Book it, for Water tanker (10 min)
  [ ] 20:00  Thatha - Homework help (40 min)
  [ ] 21:00  Ravi - Wash dishes (30 min)

Friday 12 March
  [ ] 05:30  UNCLAIMED - Water tanker (30 min)
  [ ] 06:00  Ananya - Draw the muggu (15 min)
  [ ] 06:15  Nanamma - Milk and chai (15 min)
  [ ] 07:00  Lakshmi - Pack tiffins (40 min)
  [ ] 07:15  Padma - Sweep and mop (30 min)
  [ ] 11:30  Nanamma - Cook lunch (60 min)
  [ ] 18:00  Arjun - Water plants (20 min)
  [ ] 19:00  Lakshmi - Cook dinner (50 min)
  [ ] 20:00  Thatha - Homework help (40 min)
  [ ] 21:00  Ravi - Wash dishes (30 min)

Saturday 13 March
  [ ] 06:00  Ananya - Draw the muggu (15 min)
  [ ] 06:15  Nanamma - Milk and chai (15 min)
  [ ] 07:00  Lakshmi - Pack tiffins (40 min)
  [ ] 07:15  Padma - Sweep and mop (30 min)
  [ ] 08:00  Suresh - Laundry (60 min)
  [ ] 11:30  Nanamma - Cook lunch (60 min)
  [ ] 17:00  Lakshmi - Plan: Menu, for Cook dinner (20 min)
  [ ] 18:00  Arjun - Water plants (20 min)
  [ ] 19:00  Lakshmi - Cook dinner (50 min)
  [ ] 21:00  Ravi - Wash dishes (30 min)

Sunday 14 March
  [ ] 06:00  Ananya - Draw the muggu (15 min)
  [ ] 06:15  Nanamma - Milk and chai (15 min)
  [ ] 07:15  Padma - Sweep and mop (30 min)
  [ ] 08:00  Lakshmi - Buy: Veg, for Cook dinner (60 min)
  [ ] 09:00  UNCLAIMED - Bathrooms (45 min)
  [ ] 10:00  Ravi - Pay the bills (30 min)
  [ ] 11:00  Suresh - Buy: Soap, for Laundry (15 min)
  [ ] 11:30  Nanamma - Cook lunch (60 min)
  [ ] 16:00  Suresh - Ironing (90 min)
  [ ] 18:00  Lakshmi - Plan: Tiffins, for Pack tiffins (20 min)
  [ ] 18:00  Arjun - Water plants (20 min)
  [ ] 19:00  Lakshmi - Cook dinner (50 min)
  [ ] 21:00  Ravi - Wash dishes (30 min)
