<?xml version="1.0" encoding="UTF-8"?>
<station id="Montering">
  <cell id="M1" radio="nr" arfcn="650688" pci="10" fixed="true">
    <neighbor cell="M2" radio="nr" arfcn="650688" pci="11"/>
  </cell>
  <cell id="M2" radio="nr" arfcn="650688" pci="11">
    <neighbor cell="M1" radio="nr" arfcn="650688" pci="10"/>
    <neighbor cell="L1" radio="nr" arfcn="650688" pci="10"/>
  </cell>
</station>
