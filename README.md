# Warnings Still in Force
This is a weather bulletin broker for a television station whose channels cover different counties. Forecasters connect over TCP to start, extend, cancel and upgrade warnings. The broker follows each warning county by county. It tells each screen what has changed in that screen's own counties, and gives it a ticker line for viewers.

## Running it
Paste this into bash, in the project's folder. It builds and starts the broker, connects a screen and a forecaster, and publishes two bulletins.

    stet build
    TOKEN=$(od -An -N16 -tx1 /dev/urandom | tr -d ' ')
    FORECASTERS=ann:$TOKEN tmp/main --listen 127.0.0.1:7400 --data data &
    sleep 1

    at() { date -u -d "$1" +%FT%H:%M:00Z; }
    exec 3<> /dev/tcp/127.0.0.1/7400 4<> /dev/tcp/127.0.0.1/7400
    echo "SUBSCRIBE adams,boone" >&3; sleep 1
    echo "LOGIN $TOKEN" >&4
    echo "START tornado.watch.1 $(at '-9 min') $(at '2 hours') adams,boone,clay" >&4; sleep 1
    echo "UPGRADE tornado.watch.1 tornado.warning.1 $(at now) $(at '30 min') boone" >&4
    timeout 1 cat <&3
    kill $!; wait $!

After the broker's own messages, it prints what the screen was sent. The times here are for a first run at noon UTC on January 9.

    OK
    TICKER NO WARNINGS IN FORCE
    SHOW adams tornado.watch.1 2027-01-09T14:00:00Z
    SHOW boone tornado.watch.1 2027-01-09T14:00:00Z
    TICKER TORNADO WATCH until Jan 9 14:00Z: ADAMS, BOONE
    SHOW boone tornado.warning.1 2027-01-09T12:30:00Z
    DROP boone tornado.watch.1 upgraded
    TICKER TORNADO WARNING until Jan 9 12:30Z: BOONE | TORNADO WATCH until Jan 9 14:00Z: ADAMS

`--data` names the folder where warnings are saved, which is `data` by default. `FORECASTERS` is required, and lists each forecaster as `name:token`, separated by commas. A token can't contain a space, and should have at least 16 characters. Anyone who can connect may subscribe. There's no TLS, so keep the broker on a network that you trust.

### The messages at the first start
Two messages ask you to set an environment variable. Neither stops the broker, and you can ignore both while you try it out.
- **`DATA_THERE`.** The folder had no data, so the broker has started empty. Set `DATA_THERE=1` for every later start. If the path is then mistyped or the disk isn't mounted, the broker refuses to start, where it would otherwise tell every screen that no warnings are in force.
- **`BACKUP_SENT`.** The broker knows of no backup on another machine, and says so at each start. If you don't need one, set `BACKUP_SENT=none`. If you do, `stet deploy backup` writes the program out/backup, which copies a running broker's data. Set `BACKUP_SENT` to the folder where `out/backup send` writes its receipt.

## The station file
`--station FILE` lists the station's hazards, counties and channels. With it, typos are refused, an upgrade may be to a more dangerous hazard, and a channel's ticker is ready to go on air. To try [example.station](example.station), go on in the same shell:

    FORECASTERS=ann:$TOKEN tmp/main --listen 127.0.0.1:7400 --data tmp/example --station example.station &
    sleep 1
    exec 3<> /dev/tcp/127.0.0.1/7400 4<> /dev/tcp/127.0.0.1/7400
    echo "CHANNEL north" >&3
    echo "LOGIN $TOKEN" >&4
    echo "START tornado.warning.1 $(at now) $(at '30 min') boone,st_louis" >&4
    timeout 1 cat <&3
    kill $!; wait $!

At noon in Chicago, the screen's last line is:

    TICKER TORNADO WARNING until Jan 9 12:30 PM CST: BOONE, ST. LOUIS

The file is UTF-8, with LF or CRLF endings. Blank lines and lines that begin with `#` are skipped, and the others may be in any order:

    HAZARD name
    COUNTY name on-air name
    CHANNEL name zone counties

- Hazards are listed most dangerous first. Names, a channel's too, are written as in the protocol.
- An on-air name is the rest of its line, trimmed. It can't be empty, or contain `,`, `:`, `|` or a control character.
- A zone is an IANA name, with its own capitals, such as `America/Chicago`. The zones' rules are built into the broker, so if the law on clocks changes, build it again with a newer Stet.

The broker won't start if the file is unreadable, or has a malformed line, an unknown zone, a repeated hazard, county, channel or on-air name, a channel with an unlisted county, no hazard or no county. It then exits with 2, leaves its data untouched, and says why on standard error, with the line's number if there is one.

The file is read once, so restart the broker after you edit it. That never changes a saved warning.

## The protocol
A request is one line of up to 64 KB. `PING` gets `PONG` at any time.
- A **warning** is `hazard.level.number`. From weakest to strongest, the levels are `advisory`, `watch`, `warning` and `emergency`.
- **Counties** are separated by commas. The name of a county or a hazard is up to 40 ASCII letters, digits, `_`, `-` or `'`, in any case. The ticker shows `_` as a space.
- **Times** are in RFC 3339. The broker writes them in UTC.

### Forecasters
    LOGIN token
    START warning issued until counties
    EXTEND warning issued until counties
    CANCEL warning issued counties
    CANCEL warning issued *
    UPGRADE warning stronger-warning issued until counties

For each warning in each county, the bulletin with the latest `issued` time decides, whenever it arrives. So it's always safe to send one again, and a repeat is as quick with screens as without. EXTEND gives the counties that it names a new ending time, and may add new ones. `until` has to be in the 30 days after `issued`, and `issued` at most a minute ahead of the broker's clock, with one exception below.

An UPGRADE has to raise the level. With a station file, it has to raise the level, the hazard's danger or both, and lower neither.

The reply comes once the bulletin is on disk, and says what it did, as in `OK changed=clay unchanged=boone late=adams`. A county is `changed` exactly when what's in force there has changed. In a `late` county, another bulletin overrules this one, or one half of this upgrade. If the other half changed something, the county is named under both, as in `OK changed=adams,boone late=adams`. A county that's neither is `unchanged`.

Bulletins may be sent in a batch, as by `cat batch > /dev/tcp/127.0.0.1/7400`. The whole lines that the broker has received are carried out in order, even if their sender has gone, up to any line that ends the connection. If it finds that a forecaster's replies can't be delivered, it logs that once, with their name.

**Only `OK` is a promise.** When a sender hangs up without reading, the network may drop whatever hasn't reached the broker's machine. The broker sets no limit on a batch, but that machine only holds so much unread input: with Linux's defaults, batches of 100 KB arrived whole, and larger ones were cut at about 125 KB. A slow network can lose more, and so can a shutdown or a crash. To be sure of a batch, stay and read its replies as they come.

A CANCEL with `*` cancels that one warning everywhere, even if its county or hazard has been taken out of the station file. It gives way to a newer bulletin, and overrules an older one that arrives later, in any county. Its reply names just the counties where the warning was in force: `changed` where it has now ended, and `late` where a newer bulletin keeps it in force. If there are none, the reply is `OK unchanged=*`, so check the number.

    CANCEL tornado.watch.1 2027-01-09T20:30:00Z *
    OK changed=adams,boone late=st_louis

The star has to stand alone, and only CANCEL takes it. Any other star among counties gets `ERR county`.

**To end a warning from a fast clock,** once the clocks have been put right, send a CANCEL with exactly the issue time of that warning's latest bulletin. It's accepted, though it's dated ahead, if a bulletin with that time now decides the warning in every county that it lists, or for a star in at least one. Anything else that's over a minute ahead gets `ERR future`.

    START tornado.warning.1 2028-01-09T21:00:00Z 2028-01-09T22:00:00Z adams,boone
    OK changed=adams,boone
    (the clocks are set back to 2027)
    CANCEL tornado.warning.1 2028-01-09T21:00:00Z *
    OK changed=adams,boone

Use a new number afterwards, since that CANCEL makes every older bulletin for the old number `late`, including any that's dated now.

### Screens
`SUBSCRIBE counties` gets `OK` and an update with all that's in force there, and then another update whenever that changes. A screen starts out empty on each connection. An update is any number of SHOW lines, then any number of DROP lines, and always a TICKER line last.

    SHOW county warning until
    DROP county warning canceled|upgraded|expired
    TICKER text

`CHANNEL name` is the same as SUBSCRIBE with that channel's counties, apart from the ticker:
- Times are in the channel's zone, by the offset that applies at the ending time. Seconds and fractions only appear if they aren't zero.
- Counties have their on-air names, in the order of their protocol names.
- Groups go by level, strongest first, then the hazard's danger, then ending time. Hazards that are no longer listed follow the listed ones of their level, alphabetically.
- A county with several warnings of one hazard and level is named once for them, under the latest end.

### Errors
A refused request gets `ERR` and one of these words. It changes nothing, except perhaps with `down`.

| Word | What it means |
|-|-|
| `command` | The line is blank, isn't UTF-8, or doesn't begin with a command in capitals. |
| `args` | The command has too many words or too few. Check for a space in the list of counties. |
| `warning` | A warning isn't written as `hazard.level.number`. |
| `county` | A county's name is malformed, or a star isn't alone at the end of a CANCEL. |
| `time` | A time isn't in RFC 3339, as `2027-01-09T21:00:00Z` is. |
| `unlisted` | The names that follow aren't in the station file. |
| `ending` | `until` isn't after `issued`, or is more than 30 days after it. |
| `weaker` | The UPGRADE isn't to a stronger warning. Start the new warning and cancel the old one instead. |
| `future` | `issued` is over a minute ahead of the broker's clock, and this isn't the CANCEL that ends a warning from a fast clock. |
| `login` | A bulletin was sent before LOGIN. |
| `token` | The token isn't a forecaster's. |
| `subscribed` | The connection has become a screen, so it can only send PING. |
| `full` | There's no room in the store, in memory or on the disk. |
| `down` | The store failed, and the bulletin may or may not have been saved. Send it again. |
| `too_long` | The line is over 64 KB. |
| `busy` | There are too many connections. The last 16 are kept for forecasters whose first request is LOGIN. |

The broker hangs up after `command`, `token`, `login`, `too_long` and `busy`, without losing any earlier reply.

With a station file, a START, EXTEND, UPGRADE or SUBSCRIBE that names an unlisted county or hazard is refused whole, with those names in alphabetical order, as in `ERR unlisted booone,tornadoe`. CANCEL takes any name. An unknown channel, or any without a file, gets `ERR unlisted` and its name.

## Limits
The store counts **pairs** of a warning and a county. A START, EXTEND or UPGRADE may take it up to 250,000 pairs, and a CANCEL with a list up to 260,000. A bulletin that adds no pair, or a star, is never refused for either limit.

These weaknesses are known and accepted:
- Ended pairs take up room for 30 days, so a full store can refuse a new warning.
- When memory is full, a star can get `ERR full` where a CANCEL with a list works.
- A star with a wrong number overrules an older START of that number.
- A hostile client with many very wide screens slows every bulletin.
- After a crash, a data file that has been cut short is taken for a torn write. The broker starts without what's missing, and only the log says so.
- With over 100,000 newer pairs, a clock that's far ahead can lose a warning for good.

## What's proved
The proofs are about what the broker decides, and they rely on the first three jobs in the next section. They also take the library's word for how its store, its connections and its check of a token work. `stet prove --list-claims` prints the exact claims.

- **Only forecasters publish.** A bulletin comes from one whole line, on a connection whose latest token was right. Its counties are exactly the ones that were written.
- **Bad bulletins are refused.** A bulletin is refused for its times, its strength or an unlisted name exactly when it breaks the rules above, so no upgrade lowers the level or the danger. It's refused for the number of pairs exactly when it would add some past its limit.
- **The newest bulletin decides** each warning in each county, in whatever order they arrive, so a late one revives nothing. A bulletin changes no warning or county that it doesn't name, and a star counts as naming every county.
- **A wrong clock can't block a CANCEL.** One that's dated like the bulletin that keeps a warning in force in a county isn't refused as `future`, if it names just that county or is a star. Once it's saved, the warning has ended there.
- **Replies are true.** A bulletin only gets `OK` once the store has confirmed it, as one change. The counties that count as `changed`, `unchanged` and `late` are exactly those described above.
- **Screens agree.** An update has only what has changed, with every SHOW before any DROP, and leaves its screen with exactly the warnings in force in its counties. That holds for an old screen, a new one and a channel's. The broker never takes a screen that's wrong for one that's up to date.
- **A ticker's groups are right.** They're in order, and have every warned county and no other, under the right hazard, level and ending time. A channel's has a county once for each hazard and level, under the latest end.
- **Clearing out old bulletins is safe.** It never ends or revives a warning, unless the clock is then set back. Whatever the clock says, it never takes the store below 100,000 pairs, or below 100,000 stars.

As a second line of defense, the store also checks every change as it runs. It refuses one that goes back to an older bulletin, forgets a recent one or passes 260,000 pairs.

## What's only tested
Most tests run the real broker on a simulated network, disk and clock, and some compare it with a plain model on generated bulletins. Scripts run the built broker with 200 screens, a full store and real sockets. `stet test --scripts` runs them all.

- Reading the station file, refusing a bad one, and handing it to each connection.
- Putting a request together from the words of its line, which error it gets, and refusing a SUBSCRIBE for an unlisted county.
- Writing the text of each reply, update and ticker, with its times and on-air names, and giving each screen the right kind of ticker for its own warnings.
- That a reply is sent, and that a bulletin wakes the screens that it affects.
- That a bulletin is saved whole or not at all, that nobody hears of it before it's on disk, and that after `OK` it survives a crash or a power failure.
- That editing the station file loses, ends and revives nothing.
- That old bulletins are cleared out at all, and that it's the newest which are kept.
- That a repeated or overruled bulletin writes nothing and is quick, and that a star works on a full store.
- That a batch is carried out though its sender has gone, and that clients who stall, hang up, act at once or crowd the broker don't keep a forecaster out.
- That a token reaches no reply, log or file, and stops working at a restart once it's off the list.
