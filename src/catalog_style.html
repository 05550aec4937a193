<style>
  @page { size: A4; margin: 18mm 15mm; }
  body { font: 10pt/1.35 Georgia, "Times New Roman", serif; max-width: 180mm; margin: 0 auto; }
  h1 { font-weight: normal; text-align: center; border-bottom: 3px double; padding-bottom: 4mm; }
  main { columns: 2; column-gap: 9mm; column-rule: 1px solid #bbb; }
  h2 { font-size: 15pt; margin: 0 0 2mm; border-bottom: 1px solid; break-after: avoid; }
  article { margin-bottom: 4mm; break-inside: avoid; overflow-wrap: break-word; }
  h3 { font-size: 10.5pt; margin: 0; }
  p { margin: 0; }
  p:empty { display: none; }
  .authors { font-style: italic; }
  .faults { font-weight: bold; }
  .sale { display: flex; justify-content: space-between; gap: 4mm; font-size: 9pt; }
  .sale b { white-space: nowrap; }
</style>
