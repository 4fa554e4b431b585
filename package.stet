stet 56 sha384:658c0ceddce032c2ec93ad0d6c2df790ca35b82e3f3ce2910de0543e517042ed50e513aa28f6096ac7d51be6bb79e9c1

// The sites that the page may load from or send to. It checks each address against this as it runs (stet doc NEEDS, Pages).
limits site
  may connect to self

  // Sent minutes change only in their own form, with a whole other month, or by Undo and Redo.
  only site/src/views/traffic_dialog may use site/src/desk.enter_traffic
  only site/src/views/month_menu may use site/src/desk.replace
  only site/src/views/toolbar may use site/src/desk.undo_change, site/src/desk.redo_change

  // The plan's screen can only steer.
  only site/src/views/suppliers, site/src/views/supplier_dialog, site/src/views/traffic may use site/src/desk.attempt

ui site/
