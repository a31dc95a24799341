<?xml version="1.0" encoding="UTF-8"?>
<station id="Gård">
  <cell id="G1" radio="lte" arfcn="1934" pci="11"/>
</station>
