# grains

Packs disks or balls of given relative sizes by letting them bounce while they grow, and reports their contacts and loose grains.
