# Reviews

## 2027-01-09, at e518282
**No bug found.**

### What was tried
All of it was on the built broker, over real sockets.
- Odd warnings, counties, stars and times, the 64 KB edge, and ties between stars, upgrades and starts.
- Four forecasters at once, with shuffled and repeated bulletins over up to 3,000 counties, and a kill after each of 36 rounds. Old screens, new ones and channels all matched a separately written model.
- Station files with odd names, encodings and zones, and one that was repeated, missing, a folder or a link.
- A kill during a star over 10,000 counties, a shutdown during a batch, a second broker on the same data, and data files that were cut short, damaged or removed.
- A full store, memory limits from 64 MB up, clients that were silent for over two minutes, 300 wrong tokens, a flood of PINGs, and crowds of strangers.
- Local times in 597 zones, against this machine's zone data. They agree in all but 13, which are Canadian, Cuban or Moroccan. That looks like a difference between editions (the broker has 2026f), but couldn't be checked here.

The machine's clock wasn't moved, and the disk wasn't filled.

### For the owner to decide
Each of these was seen, and could hurt a user. Most follow from a rule in NOTES.md.
1. **Strangers can hold up bulletins.** Open 6,000 connections that each SUBSCRIBE to adams and 16,000 made-up counties, with no station file or memory limit. The next bulletin for adams goes out at once, but then no forecaster is answered for 63 s, even to log in. With 1,000 it's 12 s. NOTES.md only says that strangers can keep new screens out, and that forecasters still get in. It takes a hostile client on the trusted network, so it isn't counted as a bug. Honest screens cost less: with 200 of them, a bulletin that reaches them all takes 0.07 s if each has 250 counties, and 0.5 s if each has 3,000.
2. **An upgrade can leave a county with nothing.** Start tornado.watch.9, send a star for tornado.warning.8, and then an older UPGRADE from the one to the other. The reply is `late`, as if nothing had happened, but the watch has ended and the ticker reads `NO WARNINGS IN FORCE`.
3. **A late upgrade goes on air after a star.** Start flood.warning.8, cancel it with a star, and then send an older UPGRADE to flood.emergency.8. The reply is `late`, and the screen shows FLOOD EMERGENCY.
4. **A star with a wrong number keeps a real warning off the air.** A star for tornado.warning.8 gets `OK unchanged=*`. A START of that number that was issued five seconds earlier, or at the same instant, then gets `late` and is never shown. This is the first open question in NOTES.md.
5. **A full store refuses new warnings, even if it's full of ended ones.** With 240,000 of its 250,000 pairs expired, a new tornado warning gets `ERR full`, and no room is made until they're 30 days old. A CANCEL that lists one county too many is refused too, so its warning stays on air.
6. **A star is refused when memory is full.** With a limit of 64 MB, the store filled at 209,000 pairs of the longest names. A star over just two counties then got `ERR full`, while a CANCEL with a list worked. With 128 MB the store reached its 250,000 pairs, and the star worked.
7. **A data file that's cut short is taken for a crash.** With half of the written part of state.1 gone, the broker starts with 3 of its 19 warnings, and only its log says that anything was dropped. That's the store library's way. Damage in the middle, or an empty or missing state.1, stops it from starting.

## 2027-01-09, a second review, at a2e268d
**No bug found.** This one looked where the first didn't.

### What was tried
All but the last were on the built broker, over real sockets.
- Data from three earlier builds, each stopped or killed after 3,000 bulletins. It opened with the same warnings, and a star worked on it. Those builds refuse data that has a star in it, and leave it whole.
- A disk that filled and cleared again and again during 6,000 bulletins, with warnings that expired on the real clock, and the broker paused for 70 s. All 21 screens matched new ones and a separately written model. A limit on the broker's file size stood in for a full disk.
- 25 kills and shutdowns over 4,300 large bulletins, enough for the store to rewrite its files many times. Also kills just after starting on a store that was full of 31-day-old pairs, which it then cleared out.
- The data folder removed, moved or replaced while in use. Bulletins got `ERR down`, and never `OK`.
- Screens and a forecaster that were always partway through a line, or silent after a split or refused one, for 100 s. A batch of 3,000 from a client that had closed its sending side.
- Odd values of `FORECASTERS`, a limit of 64 open files, a leap second, and the years 0 and 9999.
- The clock set a year ahead and put right, or two minutes slow. This was in a simulated run of the real main.

### For the owner to decide
These follow on from the seven above. Each was seen, and could hurt a user.

8. **A batch is cut short if its sender hangs up without reading.** Put a LOGIN and three STARTs in a file, and run `cat batch > /dev/tcp/127.0.0.1/7400`. The first two go on air and the third never does, with nothing in the log. Batches of 5 and 50 also stopped after two. It isn't counted as a bug, since only a bulletin that got `OK` is promised. But README.md and NOTES.md don't say that a sender has to stay for the replies, and one or two bulletins do work this way, so such a script would pass its first trial.
9. **A clock that's briefly far ahead can lose a warning for good.** Start a flood warning, and add 100,000 pairs that were issued after it. Set the clock a year ahead for 11 minutes, and put it right. The flood warning has nearly three hours left, but no screen shows it again, even after a restart. README.md names this gap.
10. **A bulletin from a fast clock can't be undone.** While the broker's clock and the forecaster's are both a year ahead, start a one-hour warning, and then put them right. It's on air for the whole year, and its ticker gives no year. A star gets `late` if it's dated now, and `ERR future` if it's dated like the START. A star that was sent in that time likewise makes a real START of its number `late`. NOTES.md has the rule.
11. **Sending a batch again is slow if many screens have large boards.** Start 200 warnings, each in 10 of 254 counties, and send all 200 again, which changes nothing. That takes 0.02 s with no screens, 9 s with 20 that each cover all 254 counties, and 86 s with 200 of those. Another forecaster's warning still got out within a second, and 100 warnings with 10 screens of 30 counties took 0.2 s, so it isn't counted as a bug. Stars are also slow in bulk: 1,000 took 36 s on a store of 200,000 pairs.
