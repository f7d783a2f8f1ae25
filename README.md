# Finishing the Sticker Album

A command that gives the odds of completing a sticker album from random packs, and says when
ordering the missing stickers singly becomes cheaper.
