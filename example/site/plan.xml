<?xml version="1.0" encoding="UTF-8"?>
<plan>
  <pool radio="nr" arfcn="650688" from="10" to="19"/>
  <pool radio="lte" arfcn="1934" from="20" to="29"/>
  <outside cell="Macro" radio="lte" arfcn="1300" pci="77"/>
</plan>
