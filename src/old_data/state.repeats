\UK¶Ruє+3ОlР3WЎ;њe°]љрkY~ЮбЙЄ·