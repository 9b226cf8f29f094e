# Notes

## Open questions
None.

## Rules that must always hold
1. Canceling a warning for one county leaves it standing in the others.
2. A late bulletin never revives something that a newer one ended. The order in which bulletins arrive makes no difference.
3. A screen shows every warning in force in its counties and nothing else, and is sent only what changed there. So one that has just connected, one that was listening all along and a channel's all show the same warnings for the same counties.
4. An upgrade never weakens a warning: it never lowers the level or, with a station file, the hazard's danger. A screen gets the stronger one before it loses the weaker.
5. The ticker names each warned county under the right warning and ending time, once. A channel's names it once for each hazard and level in force there, under the time when the last of those ends.
6. Only a whole line from a logged-in forecaster is published, whether or not they stay for the reply. A bulletin that got `OK` survives a crash.
7. With a station file, no bulletin starts or extends a warning for an unlisted county or hazard. Editing the file never loses, ends or revives a saved warning.
8. A CANCEL with a star takes effect in all of its counties together or in none, even across a crash. It touches no other warning, not even one with the same hazard and level, or the one that this warning was upgraded to.
9. A reply names a county under `changed` exactly when the bulletin changed what's in force there.

## Other rules
These are the ones that neither SPEC.md nor README.md gives.

### Bulletins
- **Ties.** At the same issue time, an ending beats a start or an extension, an upgrade beats a cancellation of the weaker warning, and the later of two ending times wins.
- **Starting.** START and EXTEND have the same effect, since either may arrive first. So either can start a warning, bring its end forward or, if it's newer, bring back one that was canceled or upgraded.
- **Upgrades.** The two halves are decided separately in each county. The stronger warning starts even where the weaker never was, or where a newer bulletin canceled it. The weaker ends even if the stronger is already over or a newer bulletin canceled it, and a screen then gets `DROP … upgraded` with no SHOW.
- **Stars.** A star rules in counties that its warning hasn't reached, or rule 2 would break. So the latest one for a warning is saved whatever its reply says, and unlike a repeat it may take longer with many screens.
- **A CANCEL that's dated ahead** may match a deciding bulletin of any kind, even one that ended the warning. An earlier star decides in the counties that have nothing newer, so a star may be repeated until there's a later one.
- **Expiry.** A warning is in force from its bulletin's arrival until just before its ending time, by the machine's clock. A bulletin that arrives after that is accepted, and still overrules older ones. If the clock is set back, a warning whose end is ahead again returns to every screen, unless it has been forgotten.

### The store
- **Room.** A pair or a star is kept until 30 days after it was issued, and for as long as it's among the newest 100,000 of its kind. Stars aren't pairs, and a bulletin adds no pair where a star overrules it or says the same. Every pair counts toward both limits, even one that a CANCEL added, and a bulletin that would add pairs past its limit is refused whole.
- **Repeats.** A bulletin that's a repeat, or is overruled in full, writes nothing, and gets `OK` once what it rests on has been saved. So it doesn't notice if the data folder has since been removed.
- **Memory.** A client whose star or board doesn't fit in memory is disconnected without a reason, and the star changes nothing. The largest star, over 260,000 counties, fits in a limit of 1 GB but not in 512 MB.

### Connections
- **Silence.** Screens and forecasters may stay silent for any time, and any other client for a minute. Anyone who leaves a line unfinished for 30 seconds is dropped, even a screen that's getting updates. A line that's cut off gets no reply.
- **Screens.** One that reads slowly skips ahead to what's in force, so it may never see a warning that has already ended. It's disconnected if it holds up an update for a minute, or closes its sending side. To change its counties, it reconnects.
- **Lost replies.** A forecaster who holds up a reply for a minute is treated like one who has hung up, and the connection ends after the lines that have arrived. The loss is logged once for each forecaster on a connection, and only when a write fails. The first write after a hang-up usually succeeds, so a batch of one bulletin may log nothing.
- **Guests** are screens, and strangers who have sent anything but LOGIN. They may have all but 16 of the connections, or half if there are fewer than 32. So strangers can take every guest's place, or with very large boards the memory, and keep new screens out, though not forecasters.
- **Wrong tokens.** One ends even a connection that had logged in. Other people's wrong guesses don't lock out a forecaster whose token has at least 16 characters.

### Tickers and names
- **Groups.** On any ticker, warnings with the same hazard and level count as the same, since viewers don't see their numbers. SUBSCRIBE's goes by level, strongest first, then hazard, then ending time. Its hazards and counties are in alphabetical order, even with a station file.
- **Unlisted names.** Without a station file, a misspelled name is just another name. With one, a saved warning in a county that has been taken out is on no screen, and shows again if the county is put back before it ends. One whose hazard has been taken out can't be upgraded.
- **The order of errors.** `unlisted` comes after a malformed word and before `ending`. Like `weaker`, it comes before `login`, `subscribed` and `future`. A CHANNEL with a malformed name gets `ERR unlisted` and that word.
- **The station file.** A line's first word is in capitals, a comment's `#` is its very first character, and a byte order mark is ignored. A channel may repeat a county, as SUBSCRIBE may. On-air names that differ at all aren't repeats, so `Adams` and `ADAMS` may both be listed.
