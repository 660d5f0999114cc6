sku,name,price,Fragile,Imported,Oversized
H-101,Stoneware mug,12.00,yes,no,no
H-102,Murano vase,180.00,yes,yes,no
H-103,Cotton towel,9.50,no,no,no
H-104,Teak wardrobe,940.00,no,yes,yes
H-105,Floor mirror,210.00,yes,no,yes
H-106,Crystal chandelier,1250.00,yes,yes,yes
H-107,Wine glasses,32.00,yes,no,no
