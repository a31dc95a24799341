// What a cart can hear of a cell: its frequency and its short identifier, the PCI.

// The limits are 3GPP's, from TS 36.331 for LTE and TS 38.331 for NR.
pub table Radio | title: Str | max_pci: Int | max_arfcn: Int {
  lte           | "LTE"      | 503          | 262_143
  nr            | "NR"       | 1007         | 3_279_165
}

// The radio and the channel number (ARFCN) make up the frequency. A cart can't tell two cells apart
// if their signals are equal.
pub data Signal { radio: Radio, arfcn: Int, pci: Int }
  where 0 <= arfcn <= radio.max_arfcn and 0 <= pci <= radio.max_pci

pub data Frequency { radio: Radio, arfcn: Int }

pub fn Signal.frequency(self) -> Frequency { Frequency { radio: @radio, arfcn: @arfcn } }

pub Frequency is Shown {
  fn text(self) -> Text { "{@radio.title} {@arfcn}" }
}

pub Signal is Shown {
  fn text(self) -> Text { "PCI {@pci} on {@frequency()}" }
}

expect Signal { radio: :nr, arfcn: 648_672, pci: 7 }.text() == "PCI 7 on NR 648672"
