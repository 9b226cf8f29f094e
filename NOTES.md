# Notes

## Open questions
None.

## Rules that must always hold
1. Canceling a warning for one county leaves it standing in the others.
2. A late bulletin never revives something that a newer one ended. The order in which bulletins arrive makes no difference.
3. A screen that has just connected shows exactly the same warnings as one that was listening all along.
4. A screen shows every warning in force in its counties and nothing else, and is sent only what changed there.
5. An upgrade never weakens a warning: it never lowers the level or, with a station file, the hazard's danger. A screen gets the stronger one before it loses the weaker.
6. The ticker names each warned county under the right warning and ending time, once. A channel's names it once for each hazard and level in force there, under the time when the last of those ends.
7. Only a whole line from a logged-in forecaster is published, whether or not they stay for the reply. A bulletin that got `OK` survives a crash.
8. A channel's screen has exactly the warnings of one that subscribed to the same counties.
9. With a station file, no bulletin starts or extends a warning for an unlisted county or hazard.
10. Editing the station file never loses, ends or revives a saved warning.
11. A CANCEL with a star touches no other warning, not even one with the same hazard and level, or the one that this warning was upgraded to.
12. A CANCEL with a star takes effect in all of its counties together or in none, even across a crash.
13. A reply names a county under `changed` exactly when the bulletin changed what's in force there.

## Other rules
- A bulletin is newer by the issue time that its forecaster wrote in it. At the same instant, an ending beats a start or an extension, an upgrade beats a cancellation of the weaker warning, and the later of two ending times wins.
- A CANCEL with a star counts as one that names every county, listed or not. Its reply names just those where the warning was in force, and is `OK unchanged=*` if there are none.
- A star covers counties that its warning hasn't reached yet, or rule 2 would break. A bulletin that's no newer than the star is `late` in every county, even if the star got `OK unchanged=*`. So a star with a wrong number also overrules an older START of that number that's still on its way.
- A star doesn't count toward the store's pairs, so it works when the store is full. The latest star for each warning is kept until 30 days after it was issued, and for as long as it's among the newest 100,000 stars.
- A star over so many counties that its change doesn't fit in memory changes nothing, and its forecaster is disconnected without a reason. The largest possible, over 260,000 counties, fits in a limit of 1 GB but not in 512 MB.
- A newer bulletin may bring a warning back in the counties that it names, even one that was upgraded. Only a late one can't.
- START and EXTEND have the same effect, since either may arrive first. So an EXTEND can start a warning, or bring its end forward.
- An UPGRADE starts the stronger warning in every county that it names, even one that never had the weaker.
- An upgrade that arrives after a newer bulletin canceled the weaker warning still starts the stronger one. The forecaster is told both `changed` and `late` for that county.
- An upgrade whose stronger warning is already over, or was canceled by a newer bulletin, still ends the weaker one. So a screen gets `DROP … upgraded` with no SHOW.
- Without a station file, an upgrade has to raise the level, whatever the hazard. With one, it has to raise the level, the hazard's danger or both, and lower neither. To make any other replacement, start one warning and cancel the other.
- For a CANCEL that's dated ahead, the bulletin that decides a warning may be of any kind, even one that ended it. An earlier star decides in the counties that have nothing newer, so a star may be repeated until there's a later one.
- A warning is in force from the arrival of its bulletin until just before its ending time. A bulletin that arrives after its own ending time is accepted, and still overrules older ones.
- Expiry goes by the machine's clock. If that's set back, a warning whose end is ahead again returns to every screen, unless it has been forgotten.
- A screen that reads slowly skips ahead to what's in force, so it may never see a warning that has already ended. One that holds up an update for a minute by not reading is disconnected.
- To change its counties, a screen reconnects. One that closes its sending side is disconnected.
- Screens and forecasters may stay silent for any time. Any other client is dropped after a minute of silence.
- A screen needs no token, so strangers can take every guest's place, or with very large boards the memory, and keep new screens out. Forecasters still get in.
- Screens, and strangers who have sent anything but LOGIN, are guests. They may have all but 16 of the connections, or half if there are fewer than 32.
- A screen whose board doesn't fit in the memory that's left is disconnected without a reason.
- A request only counts once its line ending has arrived. A client that leaves a line unfinished for 30 seconds is dropped, even a screen that's getting updates, and a line that's cut off changes nothing and gets no reply.
- A forecaster who holds up a reply for a minute by not reading is treated like one who has hung up: the whole lines that have arrived are carried out with no replies, and the connection ends.
- Lost replies are logged once for each forecaster on a connection, and only when a write fails. The first write after a hang-up usually succeeds, so a batch of one bulletin may log nothing.
- A wrong token ends the connection, even one that had logged in. Other people's wrong guesses don't lock out a forecaster whose token has at least 16 characters.
- On any ticker, warnings with the same hazard and level count as the same, since viewers don't see their numbers.
- SUBSCRIBE's ticker is in order of level, strongest first, then hazard, then ending time. Hazards and counties are in alphabetical order, even with a station file.
- Without a station file there's no list of counties or hazards, so a misspelled name is just another name. With one, only CANCEL may use an unlisted name, so a warning whose hazard has been taken out can't be upgraded either.
- `unlisted` comes before `ending`, since each word of such a bulletin is well formed. Like `weaker`, it also comes before `login`, `subscribed` and `future`.
- A CHANNEL with a malformed name gets `ERR unlisted` and that word.
- No screen sees a saved warning in a county that has been taken out of the file. It can still be canceled, and it shows again if the county is put back before it ends.
- An on-air name is only repeated if it's written in exactly the same way, so `Adams` and `ADAMS` may both be listed.
- In the station file, a line's first word is in capitals, and a comment's `#` is its very first character. A byte order mark is ignored. A channel may repeat a county, as SUBSCRIBE may.
- A bulletin adds no pair where a star overrules it, or already says the same. One that's a repeat or is overruled in full writes nothing, and gets `OK` once what it rests on has been saved. So it works on a full store, and doesn't notice if the data folder has since been removed.
- A star is saved if it's the latest for its warning, even if it's `late` in every county that its reply names, since it rules in the others. So unlike a repeat, it may take longer with many screens.
- What a bulletin ruled takes up room until 30 days after it was issued, and for as long as it's among the newest 100,000 pairs. A bulletin that would add pairs past its limit is refused whole. Pairs that CANCELs have added count toward both limits, so above 250,000 a START, EXTEND or UPGRADE only works if it adds none.
