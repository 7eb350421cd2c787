The Ashby Gazette                                       March 2024

              VILLAGE HALL TO OPEN AGAIN AT LAST

The village hall is to open     Friday at seven. The commit-
again after two years of        tee hopes that the well-
repairs.¹ The committee has     known Ashby Band will play.
thanked all the volun-
teers who gave up their         +--------------------------+
weekends to paint it.           | DIARY                    |
                                | 5 April: Hall opens      |
  The first event is a sup-     | 1 June: Summer fair      |
per for everyone, on            +--------------------------+
__________
¹ The roof alone took a year.     Tickets are free, and can

                               1
The Ashby Gazette                                       March 2024

be had from the shop. Volun-    soon as they can, and to
teers are asked to call as      bring a dish for the supper.

Summer fair needs stalls

The fair returns to the green   bookstall, or a game for the
in June. If you can run a       children, tell Jane Smith.

                               2
