state 1, 0x1.5bc07c002913bp+2 m3/h, 0x1.28cce7993e28dp+7 kPa, 0x1.301dabdc1bc89p+9 W, 0x1.a41fdb97530edp-4 kWh
  44810 L, 0x1.214133f7a7a17p+4 C, 0x1.644bec1853b5bp+6 g in the water, 0x1.2cbb92a502478p+9 g in the filter
state 1, 0x1.06f4d28567ed3p+2 m3/h, 0x1.32d21305ab251p+7 kPa, 0x1.22eeb94fb5cb2p+9 W, 0x1.9b019c709cd98p-3 kWh
  44973 L, 0x1.23649b223efddp+4 C, 0x1.621152f98bed2p+6 g in the water, 0x1.2d47f5f0e7feep+9 g in the filter
state 1, 0x1.685332ec61e6fp+3 m3/h, 0x1.b76c16fd30765p+6 kPa, 0x1.6a176300a6775p+9 W, 0x1.47e56be826f52p-2 kWh
  43213 L, 0x1.24a6d2a0a83ep+4 C, 0x1.564140dd29d34p+6 g in the water, 0x1.167176c4701e7p-10 g in the filter
state 1, 0x1.34fd0e25b3bb5p+3 m3/h, 0x1.ec9c4320ad905p+6 kPa, 0x1.5a20e636c5a46p+9 W, 0x1.bf6b73a4cbb53p-2 kWh
  43224 L, 0x1.26e2179c585dap+4 C, 0x1.5869c21d8fc4ep+6 g in the water, 0x1.167176c4701e7p-10 g in the filter
state 3, 0x0p+0 m3/h, 0x1.4033333333333p+7 kPa, 0x1.f41999999999ap+8 W, 0x1.0ae20217f0582p-1 kWh
  43234 L, 0x1.28290e84f0eb8p+4 C, 0x1.5a92435df5b68p+6 g in the water, 0x1.167176c4701e7p-10 g in the filter
state 2, 0x0p+0 m3/h, 0x0p+0 kPa, 0x1.f41999999999ap+7 W, 0x1.352ffa51f9804p-1 kWh
  42239 L, 0x1.2974a78bbd95cp+4 C, 0x1.54a75fce0f683p+6 g in the water, 0x1.167176c4701e7p-10 g in the filter
state 0, 0x0p+0 m3/h, 0x0p+0 kPa, 0x0p+0 W, 0x1.352ffa51f9804p-1 kWh
  42401 L, 0x1.2ab7527e9aabdp+4 C, 0x1.56cfe10e7559dp+6 g in the water, 0x1.167176c4701e7p-10 g in the filter
