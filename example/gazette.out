# VILLAGE HALL TO OPEN AGAIN AT LAST

The village hall is to open again after two years of repairs.¹ The committee has thanked all the volunteers who gave up their weekends to paint it.

The first event is a supper for everyone, on Friday at seven. The committee hopes that the well-known Ashby Band will play.

Tickets are free, and can be had from the shop. Volunteers are asked to call as soon as they can, and to bring a dish for the supper.

# Summer fair needs stalls

The fair returns to the green in June. If you can run a bookstall, or a game for the children, tell Jane Smith.

==== Sidebars ====

[1.6] DIARY

5 April: Hall opens

1 June: Summer fair

==== Footnotes ====

[1.4] ¹ The roof alone took a year.

==== Removed headers and footers ====

[1.1] The Ashby Gazette March 2024
[1.7] 1
[2.1] The Ashby Gazette March 2024
[2.7] 2

==== Map ====

Page 1
  [1..............................]
         [2..............]
  [3..........]   [5...........]
  [...........]   [[6......]...]
  [4...........]  [............]
                 [7]

  1.1  header    lines 1-1    columns 1-66
  1.2  headline  lines 3-3    columns 15-48
  1.3  body      lines 5-13   columns 1-27
  1.4  footnote  lines 15-15  columns 1-29
  1.5  body      lines 5-15   columns 33-60  continues 1.3
  1.6  sidebar   lines 10-12  columns 35-53
  1.7  footer    lines 17-17  columns 32-32

Page 2
  [1..............................]
  [2...........]  [3...........]
  [4.........]
  [5...........]  [6...........]
                 [7]

  2.1  header    lines 1-1    columns 1-66
  2.2  body      lines 3-4    columns 1-28   continues 1.5
  2.3  body      lines 3-4    columns 33-60  continues 2.2
  2.4  headline  lines 6-6    columns 1-24
  2.5  body      lines 8-9    columns 1-29
  2.6  body      lines 8-9    columns 33-60  continues 2.5
  2.7  footer    lines 11-11  columns 32-32
