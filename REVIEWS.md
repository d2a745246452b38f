# Reviews

## 2027-01-08, of b9d8de2

Two bugs were found. Both were seen in the built page, in Chromium, and each starts on a fresh page.

### 1. With 0 decimals, an SVG or CSS export puts a sharp corner's arc several pixels out, and cuts it off

- **Input.** Use the polygon `0,0 300,55 0,110`, with every radius 30 and Width 4. Export the SVG with 0 decimals.
- **Right answer.** The same shape to within about a pixel, inside the size that's given, or else a warning. The ticket says that the dialog's size describes the file that's showing. README.md only warns that arcs "may not be quite tangent" and that a thin border may suffer. With 3 decimals the tip is at x = 163.64, and in the DXF with 0 it's at 164.
- **What it did.** The dialog says "164 × 98 px", shows the exact shape in its picture and gives no warning. The file's tip is `L139 19 A30 30 0 0 1 139 79`, a half circle that reaches x = 169. The `viewBox` slices 5 px off it, so the tip is flat and has none of its 4 px border. The CSS has the same path and `width: 164px`.
- **The inset can also come out through the outline.** Use `0,0 240,35 0,70`, with every radius 15 and Width 1, and export with 0. The outline ends at x = 149.16, and the inset at 152. The SVG paints a white tip outside the shape, and the dialog lists both paths as usual.
- Each number is rounded as the ticket asks. It's the shape that they make that's wrong. Of about 10,000 generated shapes, the worst was 12 px out with 0 decimals, and 1.2 px out with 1.

### 2. When edges are equally short, one of them isn't amber or explained (minor)

- **Input.** Make a circle: use `0,0 100,0 100,100 0,100`, enter Radius 100, and click Same radius for all. Radius 60 does it too.
- **Right answer.** Four amber edges, and "Short edges (4)". Each edge is 100 px long, its corners need 200, and it's full. Help says "If two arcs need more than their edge has, it turns amber".
- **What it did.** It says "Short edges (3)". Edge D–A isn't amber and isn't listed, as if it had room, though it alone would hold A and D to 50. The radii are right.

### For the owner to decide

README.md allows both of these, but they could hurt.

- **Should Export warn when fewer decimals close up the outline?** It does for the inset. Use `0,0 49.8,0 49.8,30 50.2,30 50.2,0 100,0 100,60 0,60`, with every radius 0 and Width 0, and export with 0. The slot becomes `L50 0 L50 30 L50 0`, which has no width, and nothing is said.
- **Should a corner that's all but straight count toward a thin arm?** Use `0,0 300.01,20 0,40`, with every radius 0 and Width 12. Its inset is sound. Click Add with A selected, and move nothing. The new corner is "180° outward", the page says "The border would cross itself", and the export loses its inset. With 300 in place of 300.01, it stays sound.

### Tried, with nothing else found

- **The proved rules, in the page:** 150 generated polygons, whose radii and resizes were compared with a separate model, and which were then reloaded and put back to their first size.
- **The inset and the SVG paths,** through a caller of the rules: each starter at every Width up to 180 in steps of 0.05, and 50,000 stretched starters and ellipses, for flags that shouldn't be there. The 10,000 shapes above were measured for an uneven border, and for an inset that crosses itself with 0, 1 or 3 decimals.
- **Input:** odd numbers in the fields, odd pasted text, shortcut keys inside the Export dialog and a pin's list, and 700 random drags, keys and entries.
- **Saved work:** replacing a shape in a second tab and getting it back after a reload, 159 undos in a row, and full storage. That loses the replaced shape at a reload, and the page says that it couldn't save.
- **Size:** 100 corners with Width up to 10,000, where nothing took 2 seconds, and the copied and downloaded files agreed. Every starter's names were clear on 13 sizes of screen.

No other browser was tried, and no CAD program.

## 2027-01-08, of 9115fd9

This looked where the review above didn't. The code is the same, so its two bugs and two questions still stand. Two more bugs were found, in the built page in Chromium, with its touch emulation. Each starts on a fresh page.

### 1. On a touch screen, a number that was typed earlier overwrites what the slider set

- **Input.** At 390×800, tap Width and type 4, without Enter. With a finger, slide the slider beside it to 40. Tap Export.
- **Right answer.** A 40 px border, in the field and in the export. It's what was asked for last, and what the drawing showed. With a mouse, or with Enter after the number, the slider's value stays.
- **What it did.** After the slide, the drawing and the saved shape have 40, but the field still says 4. Tapping Export changes the border to 4 and saves that, with no warning. The file's inset begins `M4 40 A36 36`. Undo brings the 40 back.
- **A requested radius is lost the same way.** Type 20 in Radius, and slide or tap its slider to 146, so that B reads "60.21 of 146". Tap Next corner, and B's request is 20. After the slide, tap Same radius for all instead, and every corner gets 20.

### 2. On a phone under 356 px wide, Export runs off the screen (minor)

- **Input.** Open the page on a touch screen of 320×568.
- **Right answer.** The top bar fits the screen, as it does at 360.
- **What it did.** The page is 356 px wide, and the button is cut off after "Exp". What shows can still be tapped. At 344, the page is too wide by 12 px.

### For the owner to decide

README.md allows these, or is silent, but they could hurt.

- **Should a look at Earlier's oldest shape be able to lose it?** For each Width from 1 to 8, enter it and click Tab. Enter Width 9, click the last shape under Earlier, click Undo to get back to your work, and reload. The shape with Width 1 is gone, though it was the last one chosen. The list has a copy of the one that's showing in its place.
- **Should Your own say that it ignores a `transform`?** `<polygon transform="scale(2 1)" points="0,0 100,0 100,100 0,100"/>` is 200 × 100 in a browser. It comes in as a square of 100, and nothing is said.
- **Should a tab's view follow a shape that another tab has replaced?** Open two tabs, and use `2000,2000 2400,2000 2200,2300` in the second. The first tab's drawing is empty, as if the work were gone. Show the whole shape brings it into sight.

### Tried, with nothing else found

- **The inset,** through a caller of the rules, on stepped shapes, bursts, tooltips, blobs, traced curves and tilted shapes. 12,600 were tried at every Width up to 60 in steps of 0.5, and none was sound above a width that was flagged. 9,800 sound insets were measured apart from the code, and were even and closed to 0.002 px. Writing them in every format, with each choice of decimals, never panicked.
- **Saved work:** Back, with and without the browser's page cache; a frozen tab; saved text that's cut short; a shape from before pins; and another tab's change while a number is half typed.
- **Two things at once:** a dialog, a shortcut or Escape during a slide, a dialog during a pan, a zoom during a drag, a second and third finger, a cancelled touch, scrolling from a slider, letting go outside the drawing, and double clicks.
- **The panel:** German, French, Swedish and Arabic browsers, a slider whose range shrinks and grows again, and All corners with 100 rows, sorted and edited.
- **The rest:** phones on their side, eight shapes of 100 corners under Earlier, a 100-corner outline that crosses itself all over, and Badge's SVG and CSS as Chromium draws them.

No real phone was tried, nor another browser or a CAD program.
