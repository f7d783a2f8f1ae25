# A half-filled album of 220 stickers.
pack price: 1.00
single price: 1.25
order limit: 50
duplicates in a pack: no

class common: 1-200
class foil: F1-20

# Four stickers are common, and the fifth is a foil in one pack out of ten.
slots 4: common
slots 1: common 9, foil 1

owned: 1-60, 64, 70-99, 120-140, 177
owned: F2 F7 F11
