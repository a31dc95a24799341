<?xml version="1.0" encoding="UTF-8"?>
<station id="Lager">
  <cell id="L1" radio="nr" arfcn="650688" pci="10">
    <neighbor cell="M2" radio="nr" arfcn="650688" pci="11"/>
    <neighbor cell="G1" radio="lte" arfcn="1934" pci="30"/>
  </cell>
</station>
