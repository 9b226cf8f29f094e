# Reviews

## 2027-01-09, at e518282
**No bug found.**

### What was tried
All of it was on the built broker, over real sockets.
- Odd warnings, counties, stars and times, the 64 KB edge, and ties between stars, upgrades and starts.
- Four forecasters at once, with shuffled and repeated bulletins over up to 3,000 counties, and a kill after each of 36 rounds. Old screens, new ones and channels all matched a separately written model.
- Station files with odd names, encodings and zones, and one that was repeated, missing, a folder or a link.
- A kill during a star over 10,000 counties, a shutdown during a batch, a second broker on the same data, and data files that were cut short, damaged or removed.
- A full store, memory limits from 64 MB up, clients that were silent for over two minutes, 300 wrong tokens, a flood of PINGs, and crowds of strangers.
- Local times in 597 zones, against this machine's zone data. They agree in all but 13, which are Canadian, Cuban or Moroccan. That looks like a difference between editions (the broker has 2026f), but couldn't be checked here.

The machine's clock wasn't moved, and the disk wasn't filled.

### For the owner to decide
Each of these was seen, and could hurt a user. Most follow from a rule in NOTES.md.
1. **Strangers can hold up bulletins.** Open 6,000 connections that each SUBSCRIBE to adams and 16,000 made-up counties, with no station file or memory limit. The next bulletin for adams goes out at once, but then no forecaster is answered for 63 s, even to log in. With 1,000 it's 12 s. NOTES.md only says that strangers can keep new screens out, and that forecasters still get in. It takes a hostile client on the trusted network, so it isn't counted as a bug. Honest screens cost less: with 200 of them, a bulletin that reaches them all takes 0.07 s if each has 250 counties, and 0.5 s if each has 3,000.
2. **An upgrade can leave a county with nothing.** Start tornado.watch.9, send a star for tornado.warning.8, and then an older UPGRADE from the one to the other. The reply is `late`, as if nothing had happened, but the watch has ended and the ticker reads `NO WARNINGS IN FORCE`.
3. **A late upgrade goes on air after a star.** Start flood.warning.8, cancel it with a star, and then send an older UPGRADE to flood.emergency.8. The reply is `late`, and the screen shows FLOOD EMERGENCY.
4. **A star with a wrong number keeps a real warning off the air.** A star for tornado.warning.8 gets `OK unchanged=*`. A START of that number that was issued five seconds earlier, or at the same instant, then gets `late` and is never shown. This is the first open question in NOTES.md.
5. **A full store refuses new warnings, even if it's full of ended ones.** With 240,000 of its 250,000 pairs expired, a new tornado warning gets `ERR full`, and no room is made until they're 30 days old. A CANCEL that lists one county too many is refused too, so its warning stays on air.
6. **A star is refused when memory is full.** With a limit of 64 MB, the store filled at 209,000 pairs of the longest names. A star over just two counties then got `ERR full`, while a CANCEL with a list worked. With 128 MB the store reached its 250,000 pairs, and the star worked.
7. **A data file that's cut short is taken for a crash.** With half of the written part of state.1 gone, the broker starts with 3 of its 19 warnings, and only its log says that anything was dropped. That's the store library's way. Damage in the middle, or an empty or missing state.1, stops it from starting.
