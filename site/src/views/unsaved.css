/* While she's cutting, steady_buttons.css moves it to the foot of the window. */
.unsaved { position: sticky; top: 0; z-index: 1; flex-wrap: nowrap; font-size: 0.875rem }
button { flex: none }
