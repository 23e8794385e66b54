# Four tax notices on A4 paper at 600 dots to the inch.
paper 4960 7016

form letter
  image 400 256 12 00003c0000 0003ffc000 001ffff800 007c003e00 00f07e0f00 01c3c3c380 038c0031c0 0730000ce0 0e60180670 1cc0180338 1980180198 391818189c 321c18384c 320e18704c 640718e026 640399c026 6401db8026 6c00ff0036 e800420017 e8ffc3ff17 e8ffc3ff17 e800420017 6c00ff0036 6401db8026 640399c026 640718e026 320e18704c 321c18384c 391818189c 1980180198 1cc0180338 0e60180670 0730000ce0 038c0031c0 01c3c3c380 00f07e0f00 007c003e00 001ffff800 0003ffc000 00003c0000
  text 1000 330 18 Revenue Office
  text 1000 560 9 Notice of assessment, 2026
  fill 400 800 4160 12
  text 400 2060 9 We have assessed your income tax for 2026. The amount below is due by
  text 400 2190 9 31 March 2027. The next sheet says how to object.
  fill 400 2560 4160 128 2
  text 460 2590 8 Item
  text 3700 2590 8 Amount
  fill 400 2560 8 1792
  fill 3600 2560 8 1792
  fill 4552 2560 8 1792
  fill 400 4344 4160 8
  text 400 5400 8 Detach this slip and send it with your payment.
  fill 400 5520 4160 8 8
end

form terms
  text 400 400 14 How to object
  fill 400 600 4160 12
  text 400 780 9 Write to us within one month, and give the number of this notice.
  text 400 910 9 An objection doesn't put off the date on which payment is due.
end

notice A-1001
page letter
  text 400 1160 10 Ann Okafor
  text 400 1290 10 12 Mill Lane, Eastwick
  text 460 2840 9 Taxable income
  text 3700 2840 9 48,200.00
  text 460 2970 9 Tax
  text 3700 2970 9 9,640.00
  text 400 5900 12 Pay 9,640.00 for A-1001
  image 4048 5888 32 aaaa 855b bc7c e2d1 93cc d335 f9bc f6e3 b442 e3c3 90f4 e09d 8358 dff9 83b4 ffff
page terms
  text 400 6670 8 A-1001
end

notice A-1002
page letter
  text 400 1160 10 Bo Lindqvist
  text 400 1290 10 7 Harbor Street, Northby
  text 460 2840 9 Taxable income
  text 3700 2840 9 31,750.00
  text 460 2970 9 Tax
  text 3700 2970 9 5,080.00
  text 400 5900 12 Pay 5,080.00 for A-1002
  image 4048 5888 32 aaaa fe5b 8386 edd5 a84a e5d3 b090 8d55 ef44 f04d dd90 dabf 86d4 c797 96a2 ffff
page terms
  text 400 6670 8 A-1002
end

# This one has a wide security strip near the bottom, which has to be drawn ahead.
notice A-1003
page letter
  text 400 1160 10 Carmen Ruiz
  text 400 1290 10 3 Orchard Row, Southam
  text 460 2840 9 Taxable income
  text 3700 2840 9 92,400.00
  text 460 2970 9 Tax
  text 3700 2970 9 24,948.00
  text 400 5900 12 Pay 24,948.00 for A-1003
  image 4048 5888 32 aaaa d623 a1c8 a479 ede8 9483 f8a8 9267 effe b3fd b950 c2d3 ffb4 ff5f b4c4 ffff
page terms
  text 400 6670 8 A-1003
  image 400 6144 32 80808080808080808080808080808080 41414141414141414141414141414141 22222222222222222222222222222222 14141414141414141414141414141414 08080808080808080808080808080808 14141414141414141414141414141414 22222222222222222222222222222222 41414141414141414141414141414141
end

# This one has a picture that's too much for twelve buffers.
notice A-1004
page letter
  text 400 1160 10 Dev Patel
  text 400 1290 10 90 Station Road, Westlea
  text 460 2840 9 Taxable income
  text 3700 2840 9 57,300.00
  text 460 2970 9 Tax
  text 3700 2970 9 12,033.00
  text 400 5900 12 Pay 12,033.00 for A-1004
  image 4048 5888 32 aaaa 838f 9002 eb75 d0b2 c5e9 db16 eb77 ce7a c41f d9ac 808b 827e edc1 ebd6 ffff
page terms
  text 400 6670 8 A-1004
  image 400 2560 128 80808080 41414141 22222222 14141414 08080808 14141414 22222222 41414141 80808080 41414141 22222222 14141414 08080808 14141414 22222222 41414141
end
