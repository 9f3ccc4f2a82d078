# A display on the battery's signal. An in-line fuse protects its thin wire through the fold.
gauge 0.2mm2 1A
gauge 0.5mm2 5A
gauge 1.5mm2 15A
gauge 4mm2 32A

slack pin 25mm
slack splice 10mm
slack fuse 20mm

rating 5A carries 3.75A
rating 1A carries 0.75A
rating 2A carries 1.5A
rating 3A carries 2.25A

path bay deck 200mm
path deck neck 300mm
path neck bar 700mm slack 60mm  # the stem folds

signal BAT+ red
signal BAT- black
fuse BAT+ at deck toward neck  # fitted only in a model that has the display

connector BATTERY at bay housing XT60
  pin 1 BAT+
  pin 2 BAT-
connector CTRL at deck housing XT60
  pin 1 BAT+
  pin 2 BAT-
connector DISPLAY at bar housing SM-2P
  pin 1 BAT+
  pin 2 BAT-

equipment battery
  supplies BATTERY.1 BATTERY.2
  fused 30A BATTERY.1  # the battery's own fuse
equipment controller
  draws 25A CTRL.1 CTRL.2
equipment lcd
  draws 0.3A DISPLAY.1 DISPLAY.2

standard battery controller
model City lcd
model Basic
